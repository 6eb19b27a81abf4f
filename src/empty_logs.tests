// A log with no duties may be a failed export, so it's named in the report.
import server/scenarios { CommandResult }
import ./refusals { refusal }
import ./ships { Ship, example_logs, example_report }

test "each log with no duties is named, in the order given" with scenarios {
  ship = Ship.example()
    .with_file("technical.csv", "crew,kind,start,end\n")
    .with_file(
      "hotel.csv",
      "crew,kind,start,end\nAna Reyes,shift,2027-03-02 08:00,2027-03-02 18:00\n",
    )
    .with_file("safety.csv", "crew,kind,start,end\n,,,\n\n")
  expect ship.run("technical.csv hotel.csv safety.csv") == CommandResult {
    stdout: """
      Ana Reyes: 1 duty, no shortfalls

      technical.csv has no duties.
      safety.csv has no duties.
      0 of 1 crew fell short. Time that isn't logged counts as rest.

      """,
  }
}

test "an empty log is named as it was given, and as often, and changes nothing else"
    with scenarios {
  ship = Ship.example().with_file("empty.csv", "crew,kind,start,end")
  named = "./empty.csv has no duties.\nempty.csv has no duties.\nempty.csv has no duties.\n"
  expect ship.run("./empty.csv {example_logs} empty.csv empty.csv") == CommandResult {
    exit_code: 1,
    stdout: example_report.utf8_lossy().replace("2 of 3 crew", "{named}2 of 3 crew"),
  }
}

test "an empty log's name can't forge a line of the report" with scenarios {
  ship = Ship.example().with_file("a\nb.csv", "crew,kind,start,end\n")
  report = ship.run("hotel.csv 'a\nb.csv'").stdout
  expect report.contains("\na\u{fffd}b.csv has no duties.\n")
}

test "a run is refused if its only log has no duties" with scenarios {
  ship = Ship.example().with_file("empty.csv", "crew,kind,start,end\n")
  expect ship.run("empty.csv") == refusal("restcheck: the logs have no duties\n")
}

test "a crew list doesn't make up for logs with no duties" with scenarios {
  ship = Ship.example().with_file("hotel.csv", "crew,kind,start,end\n")
  expect ship.run(
    "--crew-list crew.csv {each("hotel.csv", "hotel.csv hotel.csv --crew 'Dina Park'")}"
  ) == refusal("restcheck: the logs have no duties\n")
}
