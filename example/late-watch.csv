device,start,end,steps
watch,2027-01-05T08:10:00+01:00,2027-01-05T08:20:00+01:00,1200
