import server/scenarios { CommandResult }
import ./crews { Member }
import ./model { DrawnCover }
import ./records { Kind }
import ./ships { Ship }
import ./timeline { Span }
import ./voyages { DrawnVoyage, FewMinutes }
import ./refusals { refusal }

fn duty(kind: Kind, start: Int, end: Int) -> Duty {
  Duty { kind, span: Span { start, end }, note: "", log: "doors.csv", line: 2 }
}

fn crew_of(ana: [Duty], ben: [Duty] = []) -> Crew {
  members: Map<Text, Member> = Map.of_pairs([
    ("ana", Member { name: "Ana", duties: ana }),
    ("ben", Member { name: "Ben", duties: ben }),
  ])

  Crew { source: :logs, members }
}

test "a duty of just the length stays, and one that's a minute shorter doesn't" {
  (kind, under): (Kind, Cutoff) = (each(:shift, :drill), each(2, 5, 15))
  exact = duty(kind, 100, 100 + under)
  var crew = crew_of([duty(kind, 0, under - 1), exact])
  expect leave_out(edit crew, under) == LeftOut { under, count: 1 }
  expect crew == crew_of([exact])
}

test "each swipe goes by its own length, whatever it touches, overlaps or repeats" {
  (watch, swipe) = (duty(:shift, 7, 300), duty(:shift, 0, 4))
  var crew = crew_of([swipe, duty(:drill, 4, 7), watch, duty(:shift, 20, 21), swipe], [swipe])
  expect leave_out(edit crew, 5).count == 5
  expect crew == crew_of([watch])
}

test "a callout stays, however short it is" {
  callouts = [duty(:callout, 60, 60 + each(0, 1, 14))]
  var crew = crew_of(callouts)
  expect leave_out(edit crew, 15).count == 0
  expect crew == crew_of(callouts)
}

test "both reports leave out just the swipes, and count those of the people who are checked" (
  drawn: DrawnVoyage,
  under: FewMinutes,
  to_cover: DrawnCover?,
) with scenarios {
  voyage = drawn.with_swipes(under)
  (arguments, (exit_code, stdout)) = match to_cover {
    some(duty) => (voyage.cover_arguments(duty.span()), voyage.expected_cover(duty.span()))
    none => (voyage.arguments(), voyage.expected())
  }

  expect Ship.on(voyage).run(arguments) == CommandResult { exit_code, stdout }
}

const ana_two_days: List<Str> = [
  "Ana,shift,2027-03-01 08:00,2027-03-01 21:00",
  "Ana,shift,2027-03-02 08:00,2027-03-02 21:00",
]

// Ana sleeps from 21:00 to 08:00, unless doors.csv has something to say about it.
fn anas_ship(doors: [Str] = []) -> Ship {
  Ship().with_log("hotel.csv", ana_two_days).with_log("doors.csv", doors)
}

test "a stray swipe cuts the night in half, unless it's left out" with scenarios {
  stdout = """
    Ana: 2 duties, no shortfalls

    Left out 1 duty under 5m.
    0 of 1 crew fell short. Time that isn't logged counts as rest.

    """

  ship = anas_ship(doors: ["Ana,shift,2027-03-02 02:30,2027-03-02 02:32"])
  expect ship.run("--ignore-under 5m hotel.csv doors.csv") == CommandResult { stdout }
  expect ship.run("hotel.csv doors.csv").exit_code == 1
}

test "a callout that's as short as a swipe still breaks the night" with scenarios {
  ship = anas_ship(doors: ["Ana,callout,2027-03-02 02:30,2027-03-02 {each("02:30", "02:32")}"])
  as_logged = ship.run("hotel.csv doors.csv").stdout
  expect ship.run("--ignore-under 5m hotel.csv doors.csv") == CommandResult {
    exit_code: 1,
    stdout: as_logged.replace("1 of 1 crew", "Left out 0 duties under 5m.\n1 of 1 crew"),
  }
}

test "swipes that touch are left out, and a duty of just the length keeps its line" with scenarios {
  rows = """
    Ana,shift,2027-03-02 02:30,2027-03-02 02:34
    Ana,drill,2027-03-02 02:34,2027-03-02 02:37
    Ana,shift,2027-03-01 08:00,2027-03-01 21:00
    Ana,shift,2027-03-02 08:00,2027-03-02 21:00
    Ben,shift,2027-03-02 02:30,2027-03-02 02:35
    Ben,shift,2027-03-01 08:00,2027-03-01 21:00
    Ben,shift,2027-03-02 08:00,2027-03-02 21:00
    """

  stdout = """
    Ana: 2 duties, no shortfalls

    Ben: 3 duties, 1 shortfall
      Short of 6h of unbroken rest in any day
        Fell short    2027-03-02 02:30 +01:00
        Tipped by     shift (duties.csv:6)
                      2027-03-02 02:30 +01:00 to 2027-03-02 02:35 +01:00
        Worst window  2027-03-01 02:35 +01:00 to 2027-03-02 02:35 +01:00
                      30m short: of 5h 25m + 5h 30m of rest, 5h 30m counts
        Rested at     2027-03-02 08:35 +01:00, if off duty from 2027-03-02 02:35 +01:00
                      2027-03-03 03:00 +01:00, with the later duties that are logged

    Left out 2 duties under 5m.
    1 of 2 crew fell short. Time that isn't logged counts as rest.

    """

  ship = Ship().with_log("duties.csv", [rows])
  expect ship.run("--ignore-under 5m duties.csv") == CommandResult { exit_code: 1, stdout }
}

test "a swipe goes by its real length, when the clock changes in it" with scenarios {
  rows = """
    Ana,shift,2027-03-01 08:00,2027-03-01 20:00
    Ana,shift,2027-03-02 01:59,2027-03-02 03:01
    Ana,shift,2027-03-02 08:00,2027-03-02 20:00
    Ben,shift,2027-03-03 08:00,2027-03-03 20:00
    Ben,shift,2027-03-04 01:30 +02:00,2027-03-04 01:32 +01:00
    Ben,shift,2027-03-04 07:00,2027-03-04 12:00
    """

  stdout = """
    Ana: 2 duties, no shortfalls

    Ben: 3 duties, 1 shortfall
      Short of 6h of unbroken rest in any day
        Fell short    2027-03-04 01:01 +01:00
        Tipped by     shift (duties.csv:6)
                      2027-03-04 01:30 +02:00 to 2027-03-04 01:32 +01:00
        Worst window  2027-03-03 02:32 +02:00 to 2027-03-04 01:32 +01:00
                      30m short: of 5h 28m + 5h 30m of rest, 5h 30m counts
        Rested at     2027-03-04 07:32 +01:00, if off duty from 2027-03-04 01:32 +01:00
                      2027-03-04 18:00 +01:00, with the later duties that are logged

    Left out 1 duty under 5m.
    1 of 2 crew fell short. Time that isn't logged counts as rest.

    """

  ship = Ship.example().with_log("duties.csv", [rows])
  expect ship.run("--ignore-under 5m duties.csv") == CommandResult { exit_code: 1, stdout }
}

test "a swipe isn't in the timeline, and isn't counted unless its person is checked"
    with scenarios {
  rows = """
    Ana,shift,2027-03-01 08:00,2027-03-01 21:00
    Ana,shift,2027-03-02 08:00,2027-03-02 21:00
    Ana,shift,2027-03-01 23:00,2027-03-01 23:14
    Ana,callout,2027-03-02 06:00,2027-03-02 06:30
    Ben,shift,2027-03-02 02:30,2027-03-02 02:32
    """

  stdout = """
    Ana: 3 duties, no shortfalls
      Timeline
        2027-03-01 08:00 +01:00 to 2027-03-01 21:00 +01:00  13h      shift (duties.csv:2)
        2027-03-01 21:00 +01:00 to 2027-03-02 06:00 +01:00  9h       rest
        2027-03-02 06:00 +01:00 to 2027-03-02 06:30 +01:00  30m      callout (duties.csv:5)
        2027-03-02 06:30 +01:00 to 2027-03-02 08:00 +01:00  1h 30m   rest
        2027-03-02 08:00 +01:00 to 2027-03-02 21:00 +01:00  13h      shift (duties.csv:3)

    Left out 1 duty under 15m.
    0 of 1 crew fell short. Time that isn't logged counts as rest.

    """

  ship = Ship().with_log("duties.csv", [rows])
  expect ship.run("--ignore-under '0h 15m' --timeline --crew Ana duties.csv")
    == CommandResult { stdout }
}

test "cover leaves out the swipes, but not a duty to cover that's as short" with scenarios {
  rows = """
    Ben,shift,2027-03-02 02:30,2027-03-02 02:32
    Cy,shift,2027-03-01 12:00,2027-03-01 12:01
    """

  stdout = """
    Cover for 2027-03-02 02:29 +01:00 to 2027-03-02 02:32 +01:00 (3m)

    Ben: can take it, and stay until 2027-03-02 16:29 +01:00
    Cy (no duties logged): can take it, and stay until 2027-03-02 16:29 +01:00
    Ana: can't take it
      Short of 6h of unbroken rest in any day, from 2027-03-02 02:29 +01:00
      Could do it all from 2027-03-02 03:00 +01:00

    Left out 2 duties under 5m.
    safety.csv has no duties.
    2 of 3 crew can take it. Time that isn't logged counts as rest.

    """

  ship = anas_ship(doors: [rows])
    .with_log("hotel.csv", ana_two_days + ["Ben,shift,2027-03-01 08:00,2027-03-01 16:00"])
    .with_file("safety.csv", "crew,kind,start,end\n")
  when = "--cover-from '2027-03-02 02:29' --cover-to '2027-03-02 02:32'"
  expect ship.run("--ignore-under 5m {when} hotel.csv doors.csv safety.csv")
    == CommandResult { stdout }
}

test "a log of nothing but swipes isn't empty, and its people are checked" with scenarios {
  stdout = """
    Cy: 0 duties, no shortfalls

    Left out 1 duty under 2m.
    0 of 1 crew fell short. Time that isn't logged counts as rest.

    """

  ship = anas_ship(doors: ["Cy,shift,2027-03-01 12:00,2027-03-01 12:01"])
  expect ship.run("--ignore-under 2m doors.csv {each("", "--crew cy")}") == CommandResult { stdout }
}

test "a swipe's row is refused as any other is" with scenarios {
  (row, why): (Str, Str) = each(
    ("Anna,shift,2027-03-02 02:30,2027-03-02 02:32", `crew "Anna" isn't on the crew list`),
    (
      "Ana,shift,2027-03-02 02:30,2027-03-02 02:30",
      `end "2027-03-02 02:30" is the same time as the start, which only a callout's may be`,
    ),
  )

  ship = anas_ship(doors: [row]).with_file("crew.csv", "crew\nAna\n")
  expect ship.run("--ignore-under 5m --crew-list crew.csv hotel.csv doors.csv")
    == refusal("restcheck: doors.csv:2: {why}\n")
}

test "--ignore-under is written as a limit's rest is" with scenarios {
  (given, shown): (Str, Str) = each(("1m", "1m"), ("15m", "15m"), ("0h5m", "5m"), (" 05m ", "5m"))
  ship = anas_ship()
  report = ship.run("--ignore-under '{given}' hotel.csv").stdout
  expect report.contains("\n\nLeft out 0 duties under {shown}.\n0 of 1 crew")
}

test "--ignore-under is refused unless it's from 1m to 15m, before any file is read"
    with scenarios {
  given = each("16m", "0m", "0h", "1h", "-5m", "5", "300s", "1.5m", "", "99999999999999999999m")
  ship = anas_ship()
  expect ship.run("--ignore-under '{given}' {each("hotel.csv", "lost.csv")}")
    == refusal("restcheck: --ignore-under \"{given}\" isn't a length from 1m to 15m\n")
}

test "--ignore-under may be given only once" with scenarios {
  ship = anas_ship()
  expect ship.run("--ignore-under 5m --ignore-under 5m hotel.csv")
    == refusal("restcheck: --ignore-under was given twice (see --help)\n")
}

test "a callout of no length is named as the duty that tipped them, even with --ignore-under"
    with scenarios {
  ship = Ship().with_log("duties.csv", [
    "Ana,shift,2027-03-01 08:00,2027-03-01 21:00",
    "Ana,callout,2027-03-02 02:30,2027-03-02 02:30",
    "Ana,shift,2027-03-02 08:00,2027-03-02 21:00",
  ])

  stdout = """
    Ana: 3 duties, 1 shortfall
      Short of 6h of unbroken rest in any day
        Fell short    2027-03-02 02:30 +01:00
        Tipped by     callout (duties.csv:3)
                      2027-03-02 02:30 +01:00 to 2027-03-02 02:30 +01:00
        Worst window  2027-03-01 02:30 +01:00 to 2027-03-02 02:30 +01:00
                      30m short: of 5h 30m + 5h 30m of rest, 5h 30m counts
        Rested at     2027-03-02 08:30 +01:00, if off duty from 2027-03-02 02:30 +01:00
                      2027-03-03 03:00 +01:00, with the later duties that are logged

    Left out 0 duties under 5m.
    1 of 1 crew fell short. Time that isn't logged counts as rest.

    """

  expect ship.run("--ignore-under 5m duties.csv") == CommandResult { exit_code: 1, stdout }
}
