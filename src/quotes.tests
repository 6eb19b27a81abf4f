// Ditto marks, stray quotes and line breaks in cells never hide a row, in any kind of file.
import server/scenarios
import ./inputs { crew_from, read_clock, read_crew_list, read_limits, sheet }
import ./refusals { one_line, problems_of, refusal }
import ./sheets { Sheet }
import ./ships { Ship }

type Input = clock_log | limit_table | crew_list | duty_log

// Its first line and three rows, with a column of notes at the given place.
fn Input.cells(self, note_at: Int, note: Str) -> List<List<Text>> {
  lines = match self {
    :clock_log => [
      "at,utc_offset",
      "2027-03-01 00:00,+01:00",
      "2027-03-02T02:00,+02:00",
      "2027-03-03 02:00,+01:00",
    ]
    :limit_table => ["window,rest,periods", "day,10h,2", "week,77h,", "day,6h,1"]
    :crew_list => ["crew,rank", "Ana,Cook", "山田,", "0042,Nurse"]
    :duty_log => [
      "crew,kind,start,end",
      "Ana,shift,2027-03-05T08:00,2027-03-05T12:00",
      "Ana, drill, 2027-03-05 13:00, 2027-03-05 14:00",
      "Bo,callout,2027-03-05 15:00 +01:00,2027-03-05 16:00 +01:00",
    ]
  }

  var rows = List<List<Text>>()
  for at, line in lines {
    var cells = line.split(',').map(cell => copy cell)
    cells.insert(min(note_at, cells.size), if at == 0 { "note" } else { note })
    rows.push(cells)
  }

  rows
}

fn csv_of(cells: [List<Text>]) -> Sheet {
  Sheet { name: "f", text: cells.map(row => row.join(",")).join("\n") }
}

// How many settings, limits, people or duties it gives.
fn Input.read(self, file: Sheet) -> Int {
  match self {
    :clock_log => read_clock(file).settings.size
    :limit_table => read_limits(file).size
    :crew_list => read_crew_list(file).members.size
    :duty_log => crew_from([file]).members.values().sum(member => member.duties.size)
  }
}

// This is none if the file is refused.
fn Input.rows_read(self, cells: [List<Text>]) -> Int? {
  @read(csv_of(cells)) catch _ { none }
}

test "wherever two stray quotes fall, a file is refused or has every row read" {
  input = each(Input.all)
  whole = input.cells(each(0..5), "Galley")
  width = whole[0].size
  is_ditto = each(false, true)
  for second in 0..whole.size * width {
    for first in 0..second {
      var cells = copy whole
      edit opened = cells[first / width][first % width]
      opened = if is_ditto { "\"" } else { "\"{opened}" }
      edit closed = cells[second / width][second % width]
      closed = if is_ditto { "\"" } else { "{closed}\"" }
      expect input.rows_read(cells) is none | some(3)
    }
  }
}

test "with any ditto marks and slips, a file is read whole just if each row is good by itself" {
  input = each(Input.all)
  columns = each(1..=3)
  mistyped: Int? = each(none, 2, 3)
  for marks in 0..1 << (3 * columns) {
    var cells = input.cells(0, "Galley")
    for at, edit row in cells {
      if at == mistyped { row = row.map(_ => copy "?") }
      for column in 0..columns {
        is_ditto = at > 0 and ((marks >> ((at - 1) * columns + column)) & 1) == 1
        row.push(if is_ditto { "\"" } else { "extra {column}" })
      }
    }

    is_good = cells[1..].all(row => input.rows_read([cells[0], row]) == 1)
    expect input.rows_read(cells) == if is_good { 3 } else { none }
  }
}

test "a line break in any cell refuses a file, at the line where its row begins" {
  input = each(Input.all)
  whole = input.cells(each(0, 4), "Galley")
  line_break = each("\n", "\r\n", "\r", "\n\n", "\n\"\"\n")
  for at, row in whole {
    for column, cell in row {
      var cells = copy whole
      cells[at][column] = "\"{cell}{line_break}\""
      expect problems_of(() => input.read(csv_of(cells))) == ["f:{at + 1}: {one_line}"]
    }
  }
}

test "a note on one line may have commas, quotes and times" {
  note = each(
    "Checked: pumps, valves, seals, hoses, filters, 6\"\" pipe",
    "Alarm at 2027-03-04 01:40, reset",
    "Logged twice: Ana,shift,2027-03-05 08:00,2027-03-05 12:00,10h",
    "Lisbon, Cadiz, Oslo",
  )

  input = each(Input.all)
  expect input.rows_read(input.cells(each(0..5), "\"{note}\"")) == 3
}

test "stray quotes don't join two people in a list of names alone" {
  expect problems_of(() => read_crew_list(sheet(["crew", `"Ana`, `Bo"`, "Chidi"])))
    == ["f:2: {one_line}"]
}

test "ditto marks don't hide the rest of a 17-hour day" with scenarios {
  ship = Ship().with_log("duties.csv", [
    "Ana,shift,2027-03-02 06:00,2027-03-02 12:00",
    `",shift,2027-03-02 12:00,2027-03-02 18:00`,
    `",shift,2027-03-02 18:00,2027-03-02 23:00`,
  ])

  expect ship.run("duties.csv") == refusal("restcheck: duties.csv:3: {one_line}\n")
}

test "a ditto mark that a spreadsheet has quoted is no name" with scenarios {
  ship = Ship().with_log("duties.csv", [
    "Ana,shift,2027-03-02 06:00,2027-03-02 12:00",
    `"""",shift,2027-03-02 12:00,2027-03-02 23:00`,
  ])

  expect ship.run("duties.csv")
    == refusal("restcheck: duties.csv:3: crew \"\"\" has no letter or digit\n")
}

test "stray quotes in the notes don't hide a duty, a clock change or a limit" with scenarios {
  (file, lines): (Str, List<Text>) = each(
    (
      "hotel.csv",
      [
        "crew,kind,start,end,note",
        `Ana,shift,2027-03-02 06:00,2027-03-02 14:00,"Galley`,
        `Ana,callout,2027-03-02 14:00,2027-03-02 23:00,Burst pipe 6"`,
      ],
    ),
    ("clock.csv", ["at,utc_offset,port", `2027-03-01 00:00,+01:00,"`, `2027-03-02 02:00,+02:00,"`]),
    ("limits.csv", ["window,rest,periods,source", `week,77h,,"`, `day,10h,2,"`]),
  )

  ship = Ship.example().with_file(file, lines.join("\n"))
  expect ship.run("hotel.csv") == refusal("restcheck: {file}:2: {one_line}\n")
}

test "ditto marks don't hide a callout, in three columns or beside a mistyped time" with scenarios {
  log = each(
    """
      crew,kind,start,end,note,dept,signed
      Ana,shift,2027-03-10 08:00,2027-03-10 21:00,Galley,Hotel,JM
      Ana,shift,2027-03-11 08:00,2027-03-11 21:00,",","
      Ana,callout,2027-03-11 02:30,2027-03-11 03:00,",","
      """,
    """
      crew,kind,start,end,note
      Ana,shift,2027-03-10 08:00,2027-03-10 21:00,Galley
      Ana,shift,2027-03-11 08:00,2027-03-11 21:00,"
      Ana,callout,2027-03-11 2:30,2027-03-11 3:00,"
      """,
  )

  cover = each("", "--cover-from '2027-03-11 02:30' --cover-to '2027-03-11 03:00'")
  ship = Ship.example().with_file("duties.csv", "{log}\n")
  expect ship.run("duties.csv {cover}") == refusal("restcheck: duties.csv:3: {one_line}\n")
}

test "ditto marks don't hide a clock change, a limit or a listed person" with scenarios {
  (file, lines): (Str, List<Text>) = each(
    ("clock.csv", ["at,utc_offset,note", `2027-03-01 00:00,+01:00,"`, `2027-03-02 2:00,+02:00,"`]),
    ("limits.csv", ["window,rest,periods,source", `day,10h,2,"`, `week,77 h,,"`]),
    ("crew.csv", ["crew,rank,dept,cabin", `Ana Reyes,",","`, `Bo,",","`, "Chidi Okafor,,,"]),
  )

  ship = Ship.example().with_file(file, lines.join("\n") + "\n")
  expect ship.run("--crew-list crew.csv safety.csv") == refusal("restcheck: {file}:2: {one_line}\n")
}

test "a real note of two lines is refused, since it looks like stray quotes" with scenarios {
  ship = Ship.example().with_file(
    "duties.csv",
    """
      crew,kind,start,end,note
      Ana,shift,2027-03-10 08:00,2027-03-10 21:00,"Galley
      and then stores"
      Ana,shift,2027-03-11 08:00,2027-03-11 21:00,Galley

      """,
  )

  expect ship.run("duties.csv") == refusal("restcheck: duties.csv:2: {one_line}\n")
}

test "a bad row below a note of two lines is listed too, at its own line" with scenarios {
  rows = """
    Ana,shift,2027-03-01 08:00,2027-03-01 12:00,"Galley
    and stores"
    Ana,nap,2027-03-01 13:00,2027-03-01 14:00,
    """

  ship = Ship().with_log("duties.csv", [rows], has_notes: true)
  expect ship.run("duties.csv") == refusal("""
    restcheck: duties.csv:2: {one_line}
    restcheck: duties.csv:4: kind "nap" isn't shift, drill or callout

    """)
}
