// The command as a whole. Each subject's runs are with its other tests, as in cover.tests.
import server/scenarios { CommandResult, run_command, start_command }
import ./refusals { refusal }
import ./ships { Ship, example_logs, example_report }

test "the example voyage gives its report, and exits with 1" with scenarios {
  expect Ship.example().run("{example_logs}")
    == CommandResult { exit_code: 1, stdout: example_report.utf8_lossy() }
}

test "a crew with no shortfalls exits with 0" with scenarios {
  expect Ship.example().run("safety.csv") == CommandResult {
    stdout: """
      ANA REYES: 1 duty, no shortfalls

      CHIDI OKAFOR: 1 duty, no shortfalls

      0 of 2 crew fell short. Time that isn't logged counts as rest.

      """,
  }
}

test "the problems in every log are listed, and no record is printed" with scenarios {
  ship = Ship.example().with_file("bad.csv", "crew,kind,start,end\nAna,nap,,\n")
  expect ship.run("bad.csv hotel.csv lost.csv") == refusal("""
    restcheck: bad.csv:2: kind "nap" isn't shift, drill or callout
    restcheck: lost.csv: no such file or folder

    """)
}

test "a log and the limits have to be given" with scenarios {
  ship = Ship.example()
  expect ship.run("").exit_code == 2
  ship.aboard(() => {
    expect run_command("--clock clock.csv hotel.csv").exit_code == 2
  })
}

test "a reader that goes away ends the tool with 141" with scenarios {
  Ship.example().aboard(() => {
    process = start_command("--clock clock.csv --limits limits.csv {example_logs}")
    process.close_output()
    expect process.wait_for_exit(1m) == 141
  })
}

test "logs that are written in different ways make one report, and a repeated limit counts once"
    with scenarios {
  safety = [
    "\u{feff}End,Deck,Start,Kind,Crew",
    "2027-03-02T24:00,7,2027-03-02T22:00,drill,ANA",
    "2027-03-02T24:00,7,2027-03-02T22:00,drill,SEAN O’BRIEN",
  ]

  ship = Ship()
    .with_file("clock.csv", "at,utc_offset\n2027-03-01 00:00,+05:30\n")
    .with_file("limits.csv", "window,rest,periods\nday,10h 30m,\nday,630m,\n")
    .with_log("hotel.csv", [
      "Ana,shift,2027-03-02 10:30,2027-03-02 23:00",
      "Sean O'Brien,shift,2027-03-02 10:29,2027-03-02 23:00",
    ])
    .with_file("safety.csv", safety.join("\r\n") + "\r\n")

  stdout = """
    Ana: 2 duties, no shortfalls

    Sean O'Brien: 2 duties, 1 shortfall
      Short of 10h 30m of rest in any day
        Fell short    2027-03-03 00:00 +05:30
        Tipped by     drill (safety.csv:3)
                      2027-03-02 22:00 +05:30 to 2027-03-03 00:00 +05:30
        Worst window  2027-03-02 00:00 +05:30 to 2027-03-03 00:00 +05:30
                      1m short: 10h 29m of rest
        Rested at     2027-03-03 10:30 +05:30, if off duty from 2027-03-03 00:00 +05:30

    1 of 2 crew fell short. Time that isn't logged counts as rest.

    """

  expect ship.run("hotel.csv safety.csv") == CommandResult { exit_code: 1, stdout }
}
