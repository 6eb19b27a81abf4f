// Who is checked: the crew list, and --crew.
import unicode
import server/scenarios { CommandResult }
import ./inputs { crew_from, read_clock, read_crew_list, read_duties, sheet }
import ./refusals { problems_of, refusal }
import ./ships { Ship, example_logs }
import ./spellings { DrawnSpelling, Habit }
import ./voyages { DrawnVoyage, Person }

test "a crew list is read like the other files" {
  crew =
    read_crew_list(sheet(["\u{feff}Rank, CREW ", "Cook, Ana  Reyes ", ",", "", `,"Park, Dina"`]))
  expect crew.members.values() == [Member { name: "Ana Reyes" }, Member { name: "Park, Dina" }]
}

test "every bad row of a crew list is listed" {
  lines = [
    "crew,rank", "Li Na,Cook", "Lina,Nurse", ",Fitter", "-,Cook", "-,Cook", "Bo,", "LI NA,Cook",
  ]
  expect problems_of(() => read_crew_list(sheet(lines))) == [
    `f:3: crew "Lina" is the same name as line 2`,
    "f:4: crew is empty",
    `f:5: crew "-" has no letter or digit`,
    `f:6: crew "-" has no letter or digit`,
    `f:8: crew "LI NA" is the same name as line 2`,
  ]
}

test "a crew list needs its column, and somebody in it" {
  expect problems_of(() => read_crew_list(sheet(["name", "Ana"])))
    == ["f: the first line lacks crew"]
  expect problems_of(() => read_crew_list(sheet([each("crew", "crew,rank\n,\n\n")])))
    == ["f: there's nobody on the crew list"]
}

test "however names are typed, a crew list is refused just for those that it has twice" (
  rows: List<DrawnSpelling>,
) {
  var list = "crew\nDina Park\n", repeats = List<Text>()
  for at, row in rows {
    list += "\"{row.name()}\"\n"
    if rows[..at].find_where(earlier => earlier.person == row.person) is some(first) {
      repeats.push(
        "f:{at + 3}: crew \"{unicode.trim(row.name())}\" is the same name as line {first + 3}"
      )
    }
  }

  expect problems_of(() => read_crew_list(sheet([list]))) == repeats
}

test "however its heading is typed, two crew lists can't be joined with it left in" (
  habits: [Habit?; 3],
  has_byte_order_mark: Bool,
  is_rank_first: Bool,
) {
  heading = "{if has_byte_order_mark { "\u{feff}" } else { "" }}{spellings.retyped("Crew", habits)}"
  rows: List<(Str, Str)> = [("crew", "rank"), ("Ana", "Cook"), (heading, "Rank"), ("Bo", "Cook")]
  lines = rows.map(((name, rank)) => if is_rank_first { "{rank},{name}" } else { "{name},{rank}" })
  expect problems_of(() => read_crew_list(sheet([lines.join("\n")])))
    == ["f:3: crew \"{heading}\" is a heading, not a name"]
}

test "other names are no heading, and nor is crew in another column or in a log" {
  crew =
    read_crew_list(sheet(["crew,rank", "Ben Crew,crew", "Crewe,Crew", "Créw,", "Rank,", "Name,"]))
  expect crew.members.values().map(member => member.name)
    == ["Ben Crew", "Crewe", "Créw", "Rank", "Name"]

  times = "shift,2027-03-01 08:00,2027-03-01 09:00"
  log = sheet(["crew,kind,start,end", "Ana,{times}", "crew,{times}"])
  expect crew_from([log]).members.values().map(member => member.duties.size) == [1, 1]
}

test "however names are typed, a log is accepted just if its person is on the crew list" (
  listed: DrawnSpelling,
  logged: DrawnSpelling,
  is_same_person: Bool,
) {
  row = if is_same_person { DrawnSpelling { ..logged, person: listed.person } } else { logged }
  log = sheet(["crew,kind,start,end", "\"{row.name()}\",shift,2027-03-01 08:00,2027-03-01 09:00"])
  clock = read_clock(sheet(["at,utc_offset", "2027-03-01 00:00,+01:00"]))
  var crew = read_crew_list(sheet(["crew", "Dina Park", "\"{listed.name()}\""]))
  problems = problems_of(() => read_duties(log, clock, edit crew))
  is_listed = row.person == listed.person
  expect problems.is_empty() == is_listed
  expect crew.members.values().map(member => member.duties.size) == [0, Int(is_listed)]
}

test "whoever is left off the crew list, each of their duties is refused" (drawn: DrawnVoyage)
    with scenarios {
  voyage = DrawnVoyage { ..drawn, has_crew_list: true }
  left_off = voyage.someone_on_duty()
  list = voyages.crew_list(Person.all.filter(person => person != left_off))
  ship = Ship.on(voyage).with_file("crew.csv", list)
  expect ship.run(voyage.arguments()) == refusal(voyage.unlisted_rows(left_off))
}

// The exit code, and the lines that are under someone's name.
fn shortfalls_of(voyage: DrawnVoyage) -> (Int?, List<Text>) {
  outcome = Ship.on(voyage).run(voyage.arguments())
  (
    outcome.exit_code,
    outcome.stdout.lines().filter(line => line.starts_with(" ")).map(line => copy line),
  )
}

test "a crew list that's accepted changes nobody's shortfalls" (drawn: DrawnVoyage) with scenarios {
  voyage = DrawnVoyage { ..drawn, has_timeline: false }
  expect shortfalls_of(DrawnVoyage { ..voyage, has_crew_list: true })
    == shortfalls_of(DrawnVoyage { ..voyage, has_crew_list: false })
}

test "a --crew name that's in no log is refused, and not called rested" with scenarios {
  expect Ship.example().run("{example_logs} --crew Ana --crew Bo") == refusal("""
    restcheck: no log has a duty for "Ana"
    restcheck: no log has a duty for "Bo"

    """)
}

// José's 17-hour day is split between two logs, which spell his name in different capitals.
fn joses_ship() -> Ship {
  Ship()
    .with_file("crew.csv", "crew,rank\nJosé Cruz,Fitter\nDina Park,Nurse\nAna Reyes,Cook\n")
    .with_log("hotel.csv", [
      "JOSÉ CRUZ,shift,2027-03-02 06:00,2027-03-02 14:00",
      "ana reyes,shift,2027-03-02 08:00,2027-03-02 18:00",
    ])
    .with_log("technical.csv", ["José Cruz,shift,2027-03-02 14:00,2027-03-02 23:00"])
}

test "everyone on the crew list gets a record, as the list spells them" with scenarios {
  ship = joses_ship()
  expect ship.run("--crew-list crew.csv hotel.csv technical.csv") == CommandResult {
    exit_code: 1,
    stdout: """
      Ana Reyes: 1 duty, no shortfalls

      Dina Park: 0 duties, no shortfalls

      José Cruz: 2 duties, 1 shortfall
        Short of 10h of rest in any day, in at most 2 periods
          Fell short    2027-03-02 20:01 +01:00
          Tipped by     shift (technical.csv:2)
                        2027-03-02 14:00 +01:00 to 2027-03-02 23:00 +01:00
          Worst window  2027-03-01 23:00 +01:00 to 2027-03-02 23:00 +01:00
                        3h short: 7h of rest
          Rested at     2027-03-03 09:00 +01:00, if off duty from 2027-03-02 23:00 +01:00

      1 of 3 crew fell short. Time that isn't logged counts as rest.

      """,
  }
}

test "a name that isn't on the crew list is a bad row, listed with the others" with scenarios {
  ship =
    joses_ship().with_log("technical.csv", ["Jose Cruz,shift,2027-03-02 14:00,2027-03-02 23:00"])
  misspelled = "restcheck: technical.csv:2: crew \"Jose Cruz\" isn't on the crew list\n"
  expect ship.run("--crew-list crew.csv hotel.csv technical.csv") == refusal(misspelled)

  bad_rows = ["Ana Reyes,nap,,", "Jose Cruz,drill,2027-03-03 10:00,2027-03-03 11:00"]
  worse = ship.with_log("bad.csv", bad_rows)
  expect worse.run("--crew-list crew.csv technical.csv bad.csv") == refusal(
    misspelled + """
      restcheck: bad.csv:2: kind "nap" isn't shift, drill or callout
      restcheck: bad.csv:3: crew "Jose Cruz" isn't on the crew list

      """
  )
}

test "a drill for All crew is refused, even if --crew asks for someone else" with scenarios {
  ship = joses_ship().with_log("safety.csv", [
    "Ana Reyes,drill,2027-03-02 10:00,2027-03-02 11:00",
    "All crew,drill,2027-03-02 19:00,2027-03-02 20:00",
  ])

  expect ship.run("--crew-list crew.csv --crew 'Ana Reyes' hotel.csv safety.csv")
    == refusal("restcheck: safety.csv:3: crew \"All crew\" isn't on the crew list\n")
}

test "if the crew list is refused, the logs aren't read" with scenarios {
  ship = joses_ship()
    .with_file("crew.csv", "crew\nLi Na\nLina\n")
    .with_log("hotel.csv", ["Li Na,shift,2027-03-02 06:00,2027-03-02 14:00"])
  expect ship.run("--crew-list crew.csv {each("hotel.csv", "technical.csv lost.csv")}")
    == refusal("restcheck: crew.csv:3: crew \"Lina\" is the same name as line 2\n")
  expect ship.run("--crew-list lost.csv hotel.csv")
    == refusal("restcheck: lost.csv: no such file or folder\n")
}

test "--crew may name someone on the list who has no duties" with scenarios {
  ship = joses_ship().with_file("technical.csv", "crew,kind,start,end\n")
  expect ship.run("--crew-list crew.csv --crew 'dina park' --timeline hotel.csv technical.csv")
    == CommandResult {
      stdout: """
        Dina Park: 0 duties, no shortfalls
          Timeline

        technical.csv has no duties.
        0 of 1 crew fell short. Time that isn't logged counts as rest.

        """,
    }
}

test "--crew can't name someone who isn't on the crew list" with scenarios {
  ship = joses_ship()
  expect ship.run("--crew-list crew.csv --crew 'Dina Park' --crew 'Jose Cruz' hotel.csv")
    == refusal("restcheck: \"Jose Cruz\" isn't on the crew list\n")
}

test "only one crew list may be given" with scenarios {
  ship = joses_ship()
  expect ship.run("--crew-list crew.csv --crew-list crew.csv hotel.csv")
    == refusal("restcheck: --crew-list was given twice (see --help)\n")
}

test "the second heading of two joined crew lists isn't offered a duty" with scenarios {
  rows = """
    Ana,shift,2027-03-11 08:00,2027-03-11 21:00,
    Ben,shift,2027-03-11 08:00,2027-03-11 21:00,
    """

  ship = Ship()
    .with_file("crew.csv", "crew,rank\nAna,Cook\nCrew,Rank\nBen,Fitter\n")
    .with_log("duties.csv", [rows], has_notes: true)
  when = "--cover-from '2027-03-11 10:00' --cover-to '2027-03-11 12:00'"
  expect ship.run("{when} duties.csv --crew-list crew.csv")
    == refusal("restcheck: crew.csv:3: crew \"Crew\" is a heading, not a name\n")
}

test "an unknown --crew name is refused in words that say whether there's a crew list"
    with scenarios {
  ship = Ship()
    .with_file("crew.csv", "crew\nAna\nDina\n")
    .with_log("duties.csv", ["Ana,shift,2027-03-01 08:00,2027-03-01 12:00"])
  expect ship.run("--crew Bo duties.csv") == refusal("restcheck: no log has a duty for \"Bo\"\n")
  expect ship.run("--crew-list crew.csv --crew Bo duties.csv")
    == refusal("restcheck: \"Bo\" isn't on the crew list\n")
}
