Cover for 2027-03-03 06:00 +02:00 to 2027-03-03 10:00 +02:00 (4h)

Dina Park (no duties logged): can take it, and stay until 2027-03-03 20:00 +02:00
Chidi Okafor: can take it, and stay until 2027-03-03 10:00 +02:00
Ana Reyes: can't take it
  Short of 10h of rest in any day, in at most 2 periods, from 2027-03-03 07:01 +02:00
  Could work until 2027-03-03 07:00 +02:00
  Could do it all from 2027-03-03 07:00 +02:00
Ben Larsen: can't take it
  Clashes with shift "Engine room" (technical.csv:2)
  Could do it all from 2027-03-04 18:00 +01:00

2 of 4 crew can take it. Time that isn't logged counts as rest.
