at,utc_offset
2027-03-01 00:00,+01:00
2027-03-02 02:00,+02:00
2027-03-04 02:00,+01:00
