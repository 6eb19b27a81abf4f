import server/scenarios { CommandResult }
import ./blanks { DrawnBlanks }
import ./refusals { one_line, problems_of }
import ./ships { Ship }
import ./voyages { DrawnVoyage }

// Lists the column `a`, and refuses a cell that says "bad".
fn column_a(text: Str) -> List<Text> {
  var cells = List<Text>()
  _ = Sheet { name: "f.csv", text }.each_row(["a", "b"], row => {
    if row.cell("a") == "bad" { fail row.bad_cell("a", "is bad") }
    cells.push(row.cell("a"))
  })

  cells
}

test "a spreadsheet's export is read" {
  expect column_a("\u{feff}B,other, A \r\n1,2, x \r\n,,\r\n\r\n3,4,\"y, z\"\r\n") == ["x", "y, z"]
}

test "missing columns are named" {
  expect column_a(each("", "c\n1\n")) fails Refused {
    problems: ["f.csv: the first line lacks a, b"],
  }
}

test "each bad row is reported, up to any damage" {
  expect problems_of(() => column_a("a,b\nbad,1\nok,2\nbad,3\n\"open,4\n"))
    == [`f.csv:2: a "bad" is bad`, `f.csv:4: a "bad" is bad`, "f.csv:5: {one_line}"]
}

test "a row that runs on is reported once, and so are the bad rows below it" {
  text = "a,b\n1,\"x\n\n6\"\" pipe\ny\"\nbad,2\n3,\"\r\"\nbad,4\n\"\n\"\n"
  expect problems_of(() => column_a(text)) == [
    "f.csv:2: {one_line}",
    `f.csv:6: a "bad" is bad`,
    "f.csv:7: {one_line}",
    `f.csv:8: a "bad" is bad`,
    "f.csv:9: {one_line}",
  ]
}

test "a row that runs on is called that, even if it's blank or has other faults" {
  row = each("\"\n\",", "1,2,\"x\ny\"", "\"x\ny\"", "1,\"x\ny\"z", "1,\"x\n2,y")
  expect problems_of(() => column_a("a,b\n{row}\n")) == ["f.csv:2: {one_line}"]
  expect problems_of(() => column_a(each("\"a\nb\"\n", "a,a,\"\n\"\n"))) == ["f.csv:1: {one_line}"]
}

test "other damage is named, and ends the list" {
  (row, damage): (Str, csv.ErrorKind) = each(
    ("1", :wrong_cell_count),
    ("1,2,3", :wrong_cell_count),
    ("1,6\" pipe", :bare_quote),
    ("1,\"x\"y", :text_after_quote),
    ("1,2\r3,4", :bare_cr),
  )

  expect problems_of(() => column_a("a,b\n{row}\nbad,5\n")) == ["f.csv:2: {damage.message()}"]
  expect problems_of(() => column_a("\na,b, A\n"))
    == ["f.csv:2: {csv.ErrorKind.duplicate_column.message()}"]
}

table Heading | text: Str {
  plain       | "a,b\n"
  marked      | "\u{feff}\"a\",b\r\n"
  running_on  | "a,b,\"c\nd\"\n"
  repeating   | "a,b,a\n"
  lacking     | "a\n"
  absent      | ""
}

table Line  | text: Str {
  good      | "1,2"
  bad       | "bad,2"
  commas    | " , "
  ditto     | "1,\""
  too_short | "1"
}

// The cells that were read, or else the problems.
fn outcome_of(text: Str) -> Text {
  column_a(text).join("\n") catch refused { refused.problems.join("\n") }
}

test "blank lines change nothing but line numbers, even in a file that's refused" (
  heading: Heading,
  lines: [Line?; 4],
  padding: DrawnBlanks,
) {
  text = heading.text + lines.filter_map(line => line).map(line => "{line.text}\n").join("")
  expect outcome_of(padding.pad(text)) == padding.renumber(outcome_of(text), "f.csv", text)
}

test "a line with anything but spaces and tabs on it is no empty line" {
  expect problems_of(() => column_a("a,b\n{each("\u{a0}", "\u{c}", "\" \"", " ,,")}\n"))
    == ["f.csv:2: {csv.ErrorKind.wrong_cell_count.message()}"]
}

test "a line of spaces and tabs is an empty line, in all four kinds of file" with scenarios {
  hotel = [
    " ",
    "crew,kind,start,end,note",
    `Ana,shift,2027-03-10 08:00,2027-03-10 21:00,"Galley, 12"" pans"`,
    " \t ",
    `Ana,callout,2027-03-11 02:30,2027-03-11 03:00,"Alarm, deck 2"`,
    "Ana,shift,2027-03-11 08:00,2027-03-11 21:00,Galley",
    " ",
  ]

  stdout = """
    Ana: 3 duties, 1 shortfall
      Short of 6h of unbroken rest in any day
        Fell short    2027-03-11 02:30 +01:00
        Tipped by     callout "Alarm, deck 2" (hotel.csv:5)
                      2027-03-11 02:30 +01:00 to 2027-03-11 03:00 +01:00
        Worst window  2027-03-10 03:00 +01:00 to 2027-03-11 03:00 +01:00
                      30m short: of 5h + 5h 30m of rest, 5h 30m counts
        Rested at     2027-03-11 09:00 +01:00, if off duty from 2027-03-11 03:00 +01:00
                      2027-03-12 03:00 +01:00, with the later duties that are logged

    Ben Crew: 0 duties, no shortfalls

    safety.csv has no duties.
    1 of 2 crew fell short. Time that isn't logged counts as rest.

    """

  ship = Ship.example()
    .with_file("clock.csv", "at,utc_offset\n2027-03-01 00:00,+01:00\n \n")
    .with_file("limits.csv", "window,rest,periods\nday,10h,2\n\t\nday,6h,1\nweek,77h,\n")
    .with_file("crew.csv", "crew,rank\nAna,Cook\n  \nBen Crew,Crew\n")
    .with_file("hotel.csv", hotel.join("\n"))
    .with_file("safety.csv", "crew,kind,start,end\n \n")
  expect ship.run("--crew-list crew.csv hotel.csv safety.csv")
    == CommandResult { exit_code: 1, stdout }
}

test "adding blank lines to every file changes nothing but line numbers" (
  voyage: DrawnVoyage,
  padding: DrawnBlanks,
) with scenarios {
  (exit_code, unpadded) = voyage.expected()
  var ship = Ship.on(voyage), stdout = copy unpadded
  for (name, contents) in voyage.files() {
    ship = ship.with_file(name, padding.pad(contents))
    stdout = padding.renumber(stdout, name, contents)
  }

  expect ship.run(voyage.arguments()) == CommandResult { exit_code, stdout }
}
