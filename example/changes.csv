time,part,note
2027-01-06T14:00:00-06:00,optics,removed the reducer
2027-01-09T14:00:00-06:00,optics,cleaning is booked
