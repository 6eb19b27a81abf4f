import server/scenarios
import ./refusals { refusal }
import ./ships { Ship }
import ./voyages { DrawnVoyage, Person }

test "whoever is left off the crew list, each of their duties is refused" (drawn: DrawnVoyage)
    with scenarios {
  voyage = DrawnVoyage { ..drawn, has_crew_list: true }
  left_off = voyage.someone_on_duty()
  list = voyages.crew_list(Person.all.filter(person => person != left_off))
  ship = Ship.on(voyage).with_file("crew.csv", list)
  expect ship.run(voyage.arguments()) == refusal(voyage.unlisted_rows(left_off))
}

// The exit code, and the lines that are under someone's name.
fn shortfalls_of(voyage: DrawnVoyage) -> (Int?, List<Text>) {
  outcome = Ship.on(voyage).run(voyage.arguments())
  (
    outcome.exit_code,
    outcome.stdout.lines().filter(line => line.starts_with(" ")).map(line => copy line),
  )
}

test "a crew list that's accepted changes nobody's shortfalls" (drawn: DrawnVoyage) with scenarios {
  voyage = DrawnVoyage { ..drawn, has_timeline: false }
  expect shortfalls_of(DrawnVoyage { ..voyage, has_crew_list: true })
    == shortfalls_of(DrawnVoyage { ..voyage, has_crew_list: false })
}
