crew,kind,start,end,note
ANA REYES,drill,2027-03-01 10:00,2027-03-01 11:00,Fire drill
CHIDI OKAFOR,drill,2027-03-04 07:30,2027-03-04 08:30,Lifeboats
