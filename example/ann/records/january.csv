device,start,end,steps
phone,2027-01-05T08:00:00+01:00,2027-01-05T08:30:00+01:00,3000
clip,2027-01-05T18:02:00+01:00,2027-01-05T18:22:00+01:00,2100
phone,2027-01-05T18:00:00+01:00,2027-01-05T18:20:00+01:00,1800
phone,2027-01-05T23:50:00+01:00,2027-01-06T00:20:00+01:00,1000
