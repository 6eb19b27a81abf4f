// These tests run the real main on a simulated machine, which starts with the files in example/.
import server/scenarios { CommandResult, run_command, start_command, write_file }
import ./alphabet { DrawnName }
import ./refusals { refusal }
import ./ships { Ship }

const example = embed "../example/"
const expected_report: [u8] = embed "../example/report.txt"

const options = "--clock clock.csv --limits limits.csv"
const all_logs = "hotel.csv technical.csv safety.csv"

fn with_example(scene: fn()) {
  scenarios.run(main, autostart: false, () => {
    for (name, contents) in example { write_file("./{name}", contents) }
    scene()
  })
}

test "the example voyage" with scenarios {
  with_example(() => {
    expect run_command("{options} {all_logs}")
      == CommandResult { exit_code: 1, stdout: expected_report.utf8_lossy() }
  })
}

test "a crew with no shortfalls exits with 0" with scenarios {
  with_example(() => {
    expect run_command("{options} safety.csv") == CommandResult {
      stdout: """
        ANA REYES: 1 duty, no shortfalls

        CHIDI OKAFOR: 1 duty, no shortfalls

        0 of 2 crew fell short. Time that isn't logged counts as rest.

        """,
    }
  })
}

test "the problems in every log are listed, and no record is printed" with scenarios {
  with_example(() => {
    write_file("bad.csv", "crew,kind,start,end\nAna,nap,,\n")
    expect run_command("{options} bad.csv hotel.csv lost.csv") == refusal("""
      restcheck: bad.csv:2: kind "nap" isn't shift, drill or callout
      restcheck: lost.csv: no such file or folder

      """)
  })
}

test "a log and the limits have to be given" with scenarios {
  ship = Ship.example()
  expect ship.run("").exit_code == 2
  ship.aboard(() => {
    expect run_command("--clock clock.csv hotel.csv").exit_code == 2
  })
}

test "a reader that goes away ends the tool with 141" with scenarios {
  with_example(() => {
    process = start_command("{options} {all_logs}")
    process.close_output()
    expect process.wait_for_exit(1m) == 141
  })
}

fn run_duties(
  rows: [Str],
  clock_changes: Str = "",
  limit_rows: Str = "day,10h,2\nday,6h,1\nweek,77h,\n",
) -> CommandResult {
  write_file("clock.csv", "at,utc_offset\n2027-03-01 00:00,+01:00\n{clock_changes}")
  write_file("limits.csv", "window,rest,periods\n{limit_rows}")
  write_file("duties.csv", "crew,kind,start,end\n{rows.join("\n")}\n")
  run_command("{options} duties.csv")
}

test "a 17-hour day is found when its two halves spell the name differently" with scenarios {
  with_example(() => {
    outcome = run_duties([
      "Sean O'Brien,shift,2027-03-02 06:00,2027-03-02 14:00",
      "Sean O’Brien,shift,2027-03-02 14:00,2027-03-02 23:00",
    ])

    expect outcome.exit_code == 1
    expect outcome.stdout.starts_with("Sean O'Brien: 2 duties, 1 shortfall\n")
  })
}

test "records are in order of their names, a word at a time" with scenarios {
  with_example(() => {
    rows = ["Anabel Cruz", "ana reyes", "Bo"].map(
      name => "{name},shift,2027-03-02 06:00,2027-03-02 14:00"
    )

    expect run_duties([rows.join("\n")]).stdout
        .lines()
        .filter_map(line => line.strip_suffix(": 1 duty, no shortfalls"))
      == ["ana reyes", "Anabel Cruz", "Bo"]
  })
}

test "accents don't upset the order of the records" with scenarios {
  logged = [
    "Østby", "Azevedo", "Josef Berg", "José Cruz", "Álvarez", "Zoe", "Jose Diaz", "Jose Cruz",
    "Amaro",
  ]
  in_order = [
    "Álvarez", "Amaro", "Azevedo", "Jose Cruz", "José Cruz", "Jose Diaz", "Josef Berg", "Zoe",
    "Østby",
  ]

  stdout = in_order.map(name => "{name}: 1 duty, no shortfalls\n\n").join("")
    + "0 of 9 crew fell short. Time that isn't logged counts as rest.\n"
  rows = logged.map(name => "{name},shift,2027-03-10 08:00,2027-03-10 12:00")
  with_example(() => {
    expect run_duties([rows.join("\n")]) == CommandResult { stdout }
  })
}

// The clock log stays at +01:00 unless `clock_changes` has more rows for it.
fn run_cover(
  from: Str,
  to: Str,
  rows: Str,
  clock_changes: Str = "",
  more: Str = "",
) -> CommandResult {
  write_file("clock.csv", "at,utc_offset\n2027-03-01 00:00,+01:00\n{clock_changes}")
  write_file("duties.csv", "crew,kind,start,end,note\n{rows}\n")
  run_command("{options} --cover-from '{from}' --cover-to '{to}' duties.csv {more}")
}

test "accents don't upset cover's ties, or the order of those who can't take it" with scenarios {
  rows = """
    Eva,shift,2027-03-11 08:00,2027-03-11 11:00,
    Azevedo,shift,2027-03-11 06:00,2027-03-11 08:00,
    Émile,shift,2027-03-11 08:00,2027-03-11 11:00,
    Amaro,shift,2027-03-11 06:00,2027-03-11 08:00,
    Álvarez,shift,2027-03-11 06:00,2027-03-11 08:00,
    Zoe,shift,2027-03-11 07:00,2027-03-11 08:00,
    """

  stdout = """
    Cover for 2027-03-11 10:00 +01:00 to 2027-03-11 12:00 +01:00 (2h)

    Zoe: can take it, and stay until 2027-03-11 23:00 +01:00
    Álvarez: can take it, and stay until 2027-03-11 22:00 +01:00
    Amaro: can take it, and stay until 2027-03-11 22:00 +01:00
    Azevedo: can take it, and stay until 2027-03-11 22:00 +01:00
    Émile: can't take it
      Clashes with shift (duties.csv:4)
      Could do it all from 2027-03-11 11:00 +01:00
    Eva: can't take it
      Clashes with shift (duties.csv:2)
      Could do it all from 2027-03-11 11:00 +01:00

    4 of 6 crew can take it. Time that isn't logged counts as rest.

    """

  with_example(() => {
    expect run_cover("2027-03-11 10:00", "2027-03-11 12:00", rows) == CommandResult { stdout }
  })
}

// A busy row clashes with the duty to cover, and any other is days before it.
data NamedRow { name: DrawnName, is_busy: Bool }
type NamedRows = List<NamedRow> where it.size > 0

test "whatever their accents, both reports have each person once, in order, with their own answer" (
  rows: NamedRows,
) with scenarios {
  var records = List<Text>(), able = List<Text>(), others = List<Text>()
  for person in alphabet.in_order(rows.map(row => row.name)) {
    own = rows.filter(row => row.name.place() == person.place())
    records.push("{person.typed()}: {own.size.with_noun("duty", "duties")}, no shortfalls")
    if own.any(row => row.is_busy) {
      others.push("{person.typed()}: can't take it")
    } else {
      able.push("{person.typed()}: can take it, and stay until 2027-03-12 00:00 +01:00")
    }
  }

  log = rows.map(row => {
    day = if row.is_busy { "2027-03-11" } else { "2027-03-02" }
    "{row.name.typed()},shift,{day} 08:00,{day} 11:00,"
  })

  with_example(() => {
    cover = run_cover("2027-03-11 10:00", "2027-03-11 12:00", log.join("\n"))
    expect named_lines(cover) == able + others
    expect named_lines(run_command("{options} duties.csv")) == records
  })
}

fn named_lines(outcome: CommandResult) -> List<Text> {
  outcome.stdout.lines().filter(line => line.contains(": ")).map(line => copy line)
}
