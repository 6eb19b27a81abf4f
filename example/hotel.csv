crew,kind,start,end,note
Ana Reyes,shift,2027-03-01 08:00,2027-03-01 22:00,Galley
Ana Reyes,shift,2027-03-02 08:00,2027-03-02 21:00,Galley
Chidi Okafor,shift,2027-03-03 20:00,2027-03-04 08:00,Night desk
