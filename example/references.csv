id,kind,time,seconds,filter,temperature
dark-300,dark,2026-12-20T18:00:00Z,300,,-10.0
flat-ha,flat,2027-01-05T23:30:00Z,4.2,Ha,
flat-l,flat,2027-01-07T12:30:00Z,0.35,L,
