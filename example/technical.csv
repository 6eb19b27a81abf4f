crew,kind,start,end,note
Ben Larsen,shift,2027-03-03 08:00,2027-03-03 20:00,Engine room
Ben Larsen,callout,2027-03-04 01:40 +02:00,2027-03-04 01:10 +01:00,Bilge alarm
Ben Larsen,shift,2027-03-04 06:00,2027-03-04 12:00,Engine room
