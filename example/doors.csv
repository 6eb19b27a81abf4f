crew,kind,start,end
Ana Reyes,shift,2027-03-02 04:30,2027-03-02 04:32
Chidi Okafor,shift,2027-03-03 14:00,2027-03-03 14:01
