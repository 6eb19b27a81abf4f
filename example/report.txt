Ana Reyes: 3 duties, 1 shortfall
  Short of 10h of rest in any day, in at most 2 periods
    Fell short    2027-03-02 08:01 +02:00
    Tipped by     shift "Galley" (hotel.csv:3)
                  2027-03-02 08:00 +02:00 to 2027-03-02 21:00 +02:00
    Worst window  2027-03-01 20:00 +01:00 to 2027-03-02 21:00 +02:00
                  1h short: 9h of rest
    Rested at     2027-03-02 22:00 +02:00, if off duty from 2027-03-02 21:00 +02:00

Ben Larsen: 3 duties, 1 shortfall
  Short of 6h of unbroken rest in any day
    Fell short    2027-03-04 01:01 +01:00
    Tipped by     callout "Bilge alarm" (technical.csv:3)
                  2027-03-04 01:40 +02:00 to 2027-03-04 01:10 +01:00
    Worst window  2027-03-03 13:00 +02:00 to 2027-03-04 12:00 +01:00
                  20m short: of 5h 40m + 4h 50m of rest, 5h 40m counts
    Rested at     2027-03-04 07:10 +01:00, if off duty from 2027-03-04 01:10 +01:00
                  2027-03-04 18:00 +01:00, with the later duties that are logged

Chidi Okafor: 2 duties, no shortfalls

2 of 3 crew fell short. Time that isn't logged counts as rest.
