import server/scenarios { CommandResult }
import ./ships { Ship, example_logs }
import ./voyages { DrawnVoyage }

test "a log that's given twice takes no more rest away" with scenarios {
  ship = Ship.example()
  once = ship.run("technical.csv").stdout
  expect ship.run("technical.csv technical.csv").stdout == once.replace("3 duties", "6 duties")
}

test "a name or a note can't forge a line of the report" with scenarios {
  ship = Ship.example().with_file(
    "odd.csv",
    "crew,kind,start,end,note\nA\u{1b}b,shift,2027-03-05 00:00,2027-03-05 15:00,\"x\u{b}y\"\n",
  )
  report = ship.run("odd.csv").stdout
  expect report.starts_with("A\u{fffd}b: 1 duty") and report.contains("\"x\u{fffd}y\"")
}

test "the first and last dates can be reported" with scenarios {
  ship = Ship.example()
    .with_file("clock.csv", "at,utc_offset\n0001-01-01 00:00,-23:59\n9998-12-31 00:00,+23:59\n")
    .with_file("limits.csv", "window,rest,periods\nweek,168h,\n")
    .with_file("long.csv", "crew,kind,start,end\nA,shift,0001-01-01 00:00,9998-12-31 00:00\n")
  report = ship.run("long.csv").stdout
  expect report.contains("Rested at     9999-01-08 23:58 +23:59")
}

test "--timeline lists a person's duties and the rest between them" with scenarios {
  ship = Ship.example().with_file(
    "bo.csv",
    """
      crew,kind,start,end
      Bo,shift,2027-03-02 08:00,2027-03-02 12:00
      Bo,callout,2027-03-02 06:00,2027-03-02 06:00
      Bo,drill,2027-03-01 19:30,2027-03-01 20:30
      Bo,shift,2027-03-01 16:00,2027-03-01 20:00
      """,
  )

  expect ship.run("{example_logs} bo.csv --crew BO --timeline") == CommandResult {
    stdout: """
      Bo: 4 duties, no shortfalls
        Timeline
          2027-03-01 16:00 +01:00 to 2027-03-01 20:00 +01:00  4h       shift (bo.csv:5)
          2027-03-01 19:30 +01:00 to 2027-03-01 20:30 +01:00  1h       drill (bo.csv:4)
          2027-03-01 20:30 +01:00 to 2027-03-02 06:00 +02:00  8h 30m   rest
          2027-03-02 06:00 +02:00 to 2027-03-02 06:00 +02:00  0m       callout (bo.csv:3)
          2027-03-02 06:00 +02:00 to 2027-03-02 08:00 +02:00  2h       rest
          2027-03-02 08:00 +02:00 to 2027-03-02 12:00 +02:00  4h       shift (bo.csv:2)

      0 of 1 crew fell short. Time that isn't logged counts as rest.

      """,
  }
}

test "every row reaches its person's record, and every record is printed as it is" (
  voyage: DrawnVoyage,
) with scenarios {
  (exit_code, stdout) = voyage.expected()
  expect Ship.on(voyage).run(voyage.arguments()) == CommandResult { exit_code, stdout }
}
