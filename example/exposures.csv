id,time,seconds,filter,target,temperature,stars,fwhm
ha-1,2027-01-06T02:00:00Z,300,Ha,M42,-10.0,820,2.1
ha-2,2027-01-06T02:06:00Z,300,Ha,M42,-10.1,790,2.2
ha-3,2027-01-06T02:12:00Z,300,Ha,M42,-9.9,805,4.0
ha-4,2027-01-06T02:18:00Z,300,Ha,M42,-10.0,150,2.3
oiii-1,2027-01-06T03:00:00Z,300,OIII,M42,-10.0,610,2.4
ha-5,2027-01-07T02:00:00Z,300,Ha,M42,-10.0,390,3.4
ha-6,2027-01-07T02:06:00Z,300,Ha,M42,-10.0,380,3.5
ha-7,2027-01-07T02:12:00Z,300,Ha,M42,-10.0,400,3.3
l-1,2027-01-07T04:00:00Z,60.5,L,M42,-5.0,2400,3.1
