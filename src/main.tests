// These tests run the real main on a simulated machine, which starts with the files in example/.
import server/scenarios { CommandResult, run_command, start_command, write_file }
import ./alphabet { DrawnName }
import ./refusals { refusal }
import ./ships { Ship }

const example = embed "../example/"
const expected_report: [u8] = embed "../example/report.txt"

const options = "--clock clock.csv --limits limits.csv"
const all_logs = "hotel.csv technical.csv safety.csv"

fn with_example(scene: fn()) {
  scenarios.run(main, autostart: false, () => {
    for (name, contents) in example { write_file("./{name}", contents) }
    scene()
  })
}

test "the example voyage" with scenarios {
  with_example(() => {
    expect run_command("{options} {all_logs}")
      == CommandResult { exit_code: 1, stdout: expected_report.utf8_lossy() }
  })
}

test "a crew with no shortfalls exits with 0" with scenarios {
  with_example(() => {
    expect run_command("{options} safety.csv") == CommandResult {
      stdout: """
        ANA REYES: 1 duty, no shortfalls

        CHIDI OKAFOR: 1 duty, no shortfalls

        0 of 2 crew fell short. Time that isn't logged counts as rest.

        """,
    }
  })
}

test "the problems in every log are listed, and no record is printed" with scenarios {
  with_example(() => {
    write_file("bad.csv", "crew,kind,start,end\nAna,nap,,\n")
    expect run_command("{options} bad.csv hotel.csv lost.csv") == refusal("""
      restcheck: bad.csv:2: kind "nap" isn't shift, drill or callout
      restcheck: lost.csv: no such file or folder

      """)
  })
}

test "a log and the limits have to be given" with scenarios {
  ship = Ship.example()
  expect ship.run("").exit_code == 2
  ship.aboard(() => {
    expect run_command("--clock clock.csv hotel.csv").exit_code == 2
  })
}

test "a reader that goes away ends the tool with 141" with scenarios {
  with_example(() => {
    process = start_command("{options} {all_logs}")
    process.close_output()
    expect process.wait_for_exit(1m) == 141
  })
}

fn run_duties(
  rows: [Str],
  clock_changes: Str = "",
  limit_rows: Str = "day,10h,2\nday,6h,1\nweek,77h,\n",
) -> CommandResult {
  write_file("clock.csv", "at,utc_offset\n2027-03-01 00:00,+01:00\n{clock_changes}")
  write_file("limits.csv", "window,rest,periods\n{limit_rows}")
  write_file("duties.csv", "crew,kind,start,end\n{rows.join("\n")}\n")
  run_command("{options} duties.csv")
}

test "a 17-hour day is found when its two halves spell the name differently" with scenarios {
  with_example(() => {
    outcome = run_duties([
      "Sean O'Brien,shift,2027-03-02 06:00,2027-03-02 14:00",
      "Sean O’Brien,shift,2027-03-02 14:00,2027-03-02 23:00",
    ])

    expect outcome.exit_code == 1
    expect outcome.stdout.starts_with("Sean O'Brien: 2 duties, 1 shortfall\n")
  })
}

test "records are in order of their names, a word at a time" with scenarios {
  with_example(() => {
    rows = ["Anabel Cruz", "ana reyes", "Bo"].map(
      name => "{name},shift,2027-03-02 06:00,2027-03-02 14:00"
    )

    expect run_duties([rows.join("\n")]).stdout
        .lines()
        .filter_map(line => line.strip_suffix(": 1 duty, no shortfalls"))
      == ["ana reyes", "Anabel Cruz", "Bo"]
  })
}

test "accents don't upset the order of the records" with scenarios {
  logged = [
    "Østby", "Azevedo", "Josef Berg", "José Cruz", "Álvarez", "Zoe", "Jose Diaz", "Jose Cruz",
    "Amaro",
  ]
  in_order = [
    "Álvarez", "Amaro", "Azevedo", "Jose Cruz", "José Cruz", "Jose Diaz", "Josef Berg", "Zoe",
    "Østby",
  ]

  stdout = in_order.map(name => "{name}: 1 duty, no shortfalls\n\n").join("")
    + "0 of 9 crew fell short. Time that isn't logged counts as rest.\n"
  rows = logged.map(name => "{name},shift,2027-03-10 08:00,2027-03-10 12:00")
  with_example(() => {
    expect run_duties([rows.join("\n")]) == CommandResult { stdout }
  })
}

fn write_log(name: Str, rows: [Str]) {
  write_file("./{name}", "crew,kind,start,end\n{rows.join("\n")}\n")
}

// The clock log stays at +01:00 unless `clock_changes` has more rows for it.
fn run_cover(
  from: Str,
  to: Str,
  rows: Str,
  clock_changes: Str = "",
  more: Str = "",
) -> CommandResult {
  write_file("clock.csv", "at,utc_offset\n2027-03-01 00:00,+01:00\n{clock_changes}")
  write_file("duties.csv", "crew,kind,start,end,note\n{rows}\n")
  run_command("{options} --cover-from '{from}' --cover-to '{to}' duties.csv {more}")
}

test "accents don't upset cover's ties, or the order of those who can't take it" with scenarios {
  rows = """
    Eva,shift,2027-03-11 08:00,2027-03-11 11:00,
    Azevedo,shift,2027-03-11 06:00,2027-03-11 08:00,
    Émile,shift,2027-03-11 08:00,2027-03-11 11:00,
    Amaro,shift,2027-03-11 06:00,2027-03-11 08:00,
    Álvarez,shift,2027-03-11 06:00,2027-03-11 08:00,
    Zoe,shift,2027-03-11 07:00,2027-03-11 08:00,
    """

  stdout = """
    Cover for 2027-03-11 10:00 +01:00 to 2027-03-11 12:00 +01:00 (2h)

    Zoe: can take it, and stay until 2027-03-11 23:00 +01:00
    Álvarez: can take it, and stay until 2027-03-11 22:00 +01:00
    Amaro: can take it, and stay until 2027-03-11 22:00 +01:00
    Azevedo: can take it, and stay until 2027-03-11 22:00 +01:00
    Émile: can't take it
      Clashes with shift (duties.csv:4)
      Could do it all from 2027-03-11 11:00 +01:00
    Eva: can't take it
      Clashes with shift (duties.csv:2)
      Could do it all from 2027-03-11 11:00 +01:00

    4 of 6 crew can take it. Time that isn't logged counts as rest.

    """

  with_example(() => {
    expect run_cover("2027-03-11 10:00", "2027-03-11 12:00", rows) == CommandResult { stdout }
  })
}

// A busy row clashes with the duty to cover, and any other is days before it.
data NamedRow { name: DrawnName, is_busy: Bool }
type NamedRows = List<NamedRow> where it.size > 0

test "whatever their accents, both reports have each person once, in order, with their own answer" (
  rows: NamedRows,
) with scenarios {
  var records = List<Text>(), able = List<Text>(), others = List<Text>()
  for person in alphabet.in_order(rows.map(row => row.name)) {
    own = rows.filter(row => row.name.place() == person.place())
    records.push("{person.typed()}: {own.size.with_noun("duty", "duties")}, no shortfalls")
    if own.any(row => row.is_busy) {
      others.push("{person.typed()}: can't take it")
    } else {
      able.push("{person.typed()}: can take it, and stay until 2027-03-12 00:00 +01:00")
    }
  }

  log = rows.map(row => {
    day = if row.is_busy { "2027-03-11" } else { "2027-03-02" }
    "{row.name.typed()},shift,{day} 08:00,{day} 11:00,"
  })

  with_example(() => {
    cover = run_cover("2027-03-11 10:00", "2027-03-11 12:00", log.join("\n"))
    expect named_lines(cover) == able + others
    expect named_lines(run_command("{options} duties.csv")) == records
  })
}

fn named_lines(outcome: CommandResult) -> List<Text> {
  outcome.stdout.lines().filter(line => line.contains(": ")).map(line => copy line)
}

// Ana sleeps from 21:00 to 08:00, unless doors.csv has something to say about it.
fn with_swipes(swipes: [Str], scene: fn()) {
  with_example(() => {
    write_file("clock.csv", "at,utc_offset\n2027-03-01 00:00,+01:00\n")
    write_log("hotel.csv", ana_two_days)
    write_log("doors.csv", swipes)
    scene()
  })
}

const ana_two_days: List<Str> = [
  "Ana,shift,2027-03-01 08:00,2027-03-01 21:00",
  "Ana,shift,2027-03-02 08:00,2027-03-02 21:00",
]

const ana_swipe = "Ana,shift,2027-03-02 02:30,2027-03-02 02:32"
const ignoring = "{options} --ignore-under 5m"

test "a stray swipe cuts the night in half, unless it's left out" with scenarios {
  stdout = """
    Ana: 2 duties, no shortfalls

    Left out 1 duty under 5m.
    0 of 1 crew fell short. Time that isn't logged counts as rest.

    """

  with_swipes([ana_swipe], () => {
    expect run_command("{ignoring} hotel.csv doors.csv") == CommandResult { stdout }
    expect run_command("{options} hotel.csv doors.csv").exit_code == 1
  })
}

test "but a callout that's as short still breaks the night" with scenarios {
  with_swipes(["Ana,callout,2027-03-02 02:30,2027-03-02 {each("02:30", "02:32")}"], () => {
    as_logged = run_command("{options} hotel.csv doors.csv").stdout
    expect run_command("{ignoring} hotel.csv doors.csv") == CommandResult {
      exit_code: 1,
      stdout: as_logged.replace("1 of 1 crew", "Left out 0 duties under 5m.\n1 of 1 crew"),
    }
  })
}

test "swipes that touch are left out, and a duty of just the length keeps its line" with scenarios {
  rows = """
    Ana,shift,2027-03-02 02:30,2027-03-02 02:34
    Ana,drill,2027-03-02 02:34,2027-03-02 02:37
    Ana,shift,2027-03-01 08:00,2027-03-01 21:00
    Ana,shift,2027-03-02 08:00,2027-03-02 21:00
    Ben,shift,2027-03-02 02:30,2027-03-02 02:35
    Ben,shift,2027-03-01 08:00,2027-03-01 21:00
    Ben,shift,2027-03-02 08:00,2027-03-02 21:00
    """

  stdout = """
    Ana: 2 duties, no shortfalls

    Ben: 3 duties, 1 shortfall
      Short of 6h of unbroken rest in any day
        Fell short    2027-03-02 02:30 +01:00
        Tipped by     shift (duties.csv:6)
                      2027-03-02 02:30 +01:00 to 2027-03-02 02:35 +01:00
        Worst window  2027-03-01 02:35 +01:00 to 2027-03-02 02:35 +01:00
                      30m short: of 5h 25m + 5h 30m of rest, 5h 30m counts
        Rested at     2027-03-02 08:35 +01:00, if off duty from 2027-03-02 02:35 +01:00
                      2027-03-03 03:00 +01:00, with the later duties that are logged

    Left out 2 duties under 5m.
    1 of 2 crew fell short. Time that isn't logged counts as rest.

    """

  with_swipes([], () => {
    write_log("duties.csv", [rows])
    expect run_command("{ignoring} duties.csv") == CommandResult { exit_code: 1, stdout }
  })
}

test "a swipe goes by its real length, when the clock changes in it" with scenarios {
  rows = """
    Ana,shift,2027-03-01 08:00,2027-03-01 20:00
    Ana,shift,2027-03-02 01:59,2027-03-02 03:01
    Ana,shift,2027-03-02 08:00,2027-03-02 20:00
    Ben,shift,2027-03-03 08:00,2027-03-03 20:00
    Ben,shift,2027-03-04 01:30 +02:00,2027-03-04 01:32 +01:00
    Ben,shift,2027-03-04 07:00,2027-03-04 12:00
    """

  stdout = """
    Ana: 2 duties, no shortfalls

    Ben: 3 duties, 1 shortfall
      Short of 6h of unbroken rest in any day
        Fell short    2027-03-04 01:01 +01:00
        Tipped by     shift (duties.csv:6)
                      2027-03-04 01:30 +02:00 to 2027-03-04 01:32 +01:00
        Worst window  2027-03-03 02:32 +02:00 to 2027-03-04 01:32 +01:00
                      30m short: of 5h 28m + 5h 30m of rest, 5h 30m counts
        Rested at     2027-03-04 07:32 +01:00, if off duty from 2027-03-04 01:32 +01:00
                      2027-03-04 18:00 +01:00, with the later duties that are logged

    Left out 1 duty under 5m.
    1 of 2 crew fell short. Time that isn't logged counts as rest.

    """

  with_example(() => {
    write_log("duties.csv", [rows])
    expect run_command("{ignoring} duties.csv") == CommandResult { exit_code: 1, stdout }
  })
}

test "a swipe isn't in the timeline, and isn't counted unless its person is checked"
    with scenarios {
  rows = """
    Ana,shift,2027-03-01 08:00,2027-03-01 21:00
    Ana,shift,2027-03-02 08:00,2027-03-02 21:00
    Ana,shift,2027-03-01 23:00,2027-03-01 23:14
    Ana,callout,2027-03-02 06:00,2027-03-02 06:30
    Ben,shift,2027-03-02 02:30,2027-03-02 02:32
    """

  stdout = """
    Ana: 3 duties, no shortfalls
      Timeline
        2027-03-01 08:00 +01:00 to 2027-03-01 21:00 +01:00  13h      shift (duties.csv:2)
        2027-03-01 21:00 +01:00 to 2027-03-02 06:00 +01:00  9h       rest
        2027-03-02 06:00 +01:00 to 2027-03-02 06:30 +01:00  30m      callout (duties.csv:5)
        2027-03-02 06:30 +01:00 to 2027-03-02 08:00 +01:00  1h 30m   rest
        2027-03-02 08:00 +01:00 to 2027-03-02 21:00 +01:00  13h      shift (duties.csv:3)

    Left out 1 duty under 15m.
    0 of 1 crew fell short. Time that isn't logged counts as rest.

    """

  with_swipes([], () => {
    write_log("duties.csv", [rows])
    expect run_command("{options} --ignore-under '0h 15m' --timeline --crew Ana duties.csv")
      == CommandResult { stdout }
  })
}

test "cover leaves out the swipes, but not a duty to cover that's as short" with scenarios {
  rows = """
    Ben,shift,2027-03-02 02:30,2027-03-02 02:32
    Cy,shift,2027-03-01 12:00,2027-03-01 12:01
    """

  stdout = """
    Cover for 2027-03-02 02:29 +01:00 to 2027-03-02 02:32 +01:00 (3m)

    Ben: can take it, and stay until 2027-03-02 16:29 +01:00
    Cy (no duties logged): can take it, and stay until 2027-03-02 16:29 +01:00
    Ana: can't take it
      Short of 6h of unbroken rest in any day, from 2027-03-02 02:29 +01:00
      Could do it all from 2027-03-02 03:00 +01:00

    Left out 2 duties under 5m.
    safety.csv has no duties.
    2 of 3 crew can take it. Time that isn't logged counts as rest.

    """

  with_swipes([rows], () => {
    write_log("hotel.csv", ana_two_days + ["Ben,shift,2027-03-01 08:00,2027-03-01 16:00"])
    write_file("safety.csv", "crew,kind,start,end\n")
    extra = "--cover-from '2027-03-02 02:29' --cover-to '2027-03-02 02:32'"
    expect run_command("{ignoring} {extra} hotel.csv doors.csv safety.csv")
      == CommandResult { stdout }
  })
}

test "a log of nothing but swipes isn't empty, and its people are checked" with scenarios {
  stdout = """
    Cy: 0 duties, no shortfalls

    Left out 1 duty under 2m.
    0 of 1 crew fell short. Time that isn't logged counts as rest.

    """

  with_swipes(["Cy,shift,2027-03-01 12:00,2027-03-01 12:01"], () => {
    expect run_command("{options} --ignore-under 2m doors.csv {each("", "--crew cy")}")
      == CommandResult { stdout }
  })
}

test "a swipe's row is refused as any other is" with scenarios {
  (row, why): (Str, Str) = each(
    ("Anna,shift,2027-03-02 02:30,2027-03-02 02:32", `crew "Anna" isn't on the crew list`),
    (
      "Ana,shift,2027-03-02 02:30,2027-03-02 02:30",
      `end "2027-03-02 02:30" is the same time as the start, which only a callout's may be`,
    ),
  )

  with_swipes([row], () => {
    write_file("crew.csv", "crew\nAna\n")
    expect run_command("{ignoring} --crew-list crew.csv hotel.csv doors.csv")
      == refusal("restcheck: doors.csv:2: {why}\n")
  })
}

test "--ignore-under is written as a limit's rest is" with scenarios {
  (given, shown): (Str, Str) = each(("1m", "1m"), ("15m", "15m"), ("0h5m", "5m"), (" 05m ", "5m"))
  with_swipes([], () => {
    report = run_command("{options} --ignore-under '{given}' hotel.csv").stdout
    expect report.contains("\n\nLeft out 0 duties under {shown}.\n0 of 1 crew")
  })
}

test "--ignore-under is refused unless it's from 1m to 15m, before any file is read"
    with scenarios {
  given = each("16m", "0m", "0h", "1h", "-5m", "5", "300s", "1.5m", "", "99999999999999999999m")
  with_swipes([], () => {
    expect run_command("{options} --ignore-under '{given}' {each("hotel.csv", "lost.csv")}")
      == refusal("restcheck: --ignore-under \"{given}\" isn't a length from 1m to 15m\n")
  })
}

test "--ignore-under may be given only once" with scenarios {
  with_swipes([], () => {
    expect run_command("{ignoring} --ignore-under 5m hotel.csv")
      == refusal("restcheck: --ignore-under was given twice (see --help)\n")
  })
}
