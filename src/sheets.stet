// Reads a CSV file by its column names, and gathers what's wrong with it.
//
// Each line is read by itself. To CSV, all that lies between two stray quotes is one cell, even if
// they're on different rows, and nothing can tell that from a long note.
import csv
import unicode
import ./refusals { BadValue, Refused, bad_value }

pub data Sheet { name: Text, text: Text }

pub type Row { pub readonly line: Int, names: [Text], cells: [Text] }

// A column that the file doesn't have is empty.
pub fn Row.cell(self, column: Str) -> Str {
  at = @names.find_where(name => name == column) else return ""
  unicode.trim(@cells[at])
}

pub fn Row.bad_cell(self, column: Str, reason: Str) -> BadValue {
  bad_value(column, @cell(column), reason)
}

pub fn Sheet.refusal(self, reason: Str) -> Refused { Refused { problems: ["{@name}: {reason}"] } }

spec fn has_text(line: Str) -> Bool {
  any byte in line.bytes { byte != ' ' and byte != '\t' }
}

// Read by itself, the line has a cell with something in it.
spec fn is_filled(line: Str) -> Bool {
  opaque
  has_text(line) and any cell in csv.cells_of(line, ',') {
    any char in utf8_chars(cell) { not is_blank_char(char) }
  }
}

// The lines below the heading that aren't blank. It counts lines, since to CSV, a line that stray
// quotes have swallowed is no row at all.
pub spec fn row_count(sheet: Sheet) -> Int {
  lines = sheet.text.lines()
  heading = lines.find_where(line => has_text(line)) else return 0
  lines[heading + 1..].count(line => is_filled(line))
}

// Claims can't name a callback's calls, so they name this.
pub fn hand_over(row: Row, handle: fn(Row) fails BadValue) { handle(row) }

fn looks_empty(line: Str) -> Bool { line.bytes.all(byte => byte is ' ' | '\t') }

// Why a line can't be read as a row. It runs on if a quoted cell has a line break, or isn't closed.
type Damage = runs_on | bad_csv(csv.ErrorKind)

// Returns where to read on from, after the damage at `lines[at]`. A row that runs on is skipped as
// far as its closing quote, and any other damage ends the reading.
fn Damage.resume_at(self, lines: [Str], at: Int) -> Int {
  if self is :bad_csv(_) { return lines.size }
  var quotes = 0
  for last in at..lines.size {
    quotes += lines[last].count("\"")
    if quotes % 2 == 0 { return last + 1 }
  }

  lines.size
}

// Returns a reader that holds the line's cells.
fn read_line(line: Str) -> csv.Reader {
  claim if succeeds and has_text(line) {
    is_filled(line) == not result.row.all(cell => cell.is_blank())
  }

  var reader = csv.reader_with_blank_lines(line, ',')
  _ = reader.next() catch e {
    fail if e.kind is :unclosed_quote { Damage.runs_on } else { Damage.bad_csv(e.kind) }
  }

  // A CR by itself is a line break too, and one that CSV has let through is inside quotes.
  if line.has('\r') { fail Damage.runs_on }
  reader
}

fn read_row(line: Str, columns: Int) -> csv.Reader {
  reader = read_line(line)
  if reader.row.size != columns { fail Damage.bad_csv(:wrong_cell_count) }
  reader
}

// The heading is read twice, since each reading refuses something that the other lets through:
// `read_line` a name that runs on, and CSV's named reader a name that's repeated.
fn column_names(line: Str) -> List<Text> {
  // A byte-order mark is still here if a blank line was put above it.
  heading = line.trim_prefix("\u{feff}")
  _ = read_line(heading)
  distinct_names(heading) catch e { fail Damage.bad_csv(e.kind) }
}

fn distinct_names(heading: Str) -> List<Text> {
  var reader = csv.named_reader(heading, ',')
  reader.rename_columns(name => name.trim().lower_ascii())
  reader.names
}

// `at` counts the lines from 0.
fn Sheet.problem(self, at: Int, message: Str) -> Text { "{@name}:{at + 1}: {message}" }

fn Sheet.damaged(self, at: Int, damage: Damage) -> Text {
  match damage {
    :runs_on => @problem(at, "a quote isn't closed on this line, and a row has to be on one line")
    :bad_csv(kind) => @problem(at, "{kind.message()}")
  }
}

fn Sheet.lacking(self, columns: [Str]) -> Refused {
  @refusal("the first line lacks {columns.join(", ")}")
}

// Returns which of the sheet's lines is its heading, and the names of its columns.
fn Sheet.read_heading(self, lines: [Str], required: [Str]) -> (Int, List<Text>) {
  claim if succeeds { lines.find_where(line => has_text(line)) == result.0 }

  at = lines.find_where(line => not looks_empty(line)) else fail @lacking(required)
  names = column_names(lines[at]) catch damage { fail Refused { problems: [@damaged(at, damage)] } }

  missing = required.filter(column => not names.any(name => name == column))
  if not missing.is_empty() { fail @lacking(missing) }
  (at, names)
}

// Goes on past a bad row, so that one run reports them all, and fails at the end. Returns how many
// rows there were.
pub fn Sheet.each_row(self, required: [Str], handle: fn(Row) fails BadValue) -> Int {
  claim if succeeds {
    hand_over.calls.size == row_count(self) and hand_over never failed
  } except [handle]

  claim if succeeds { result == row_count(self) }

  // No line below the heading is passed over, unless it's blank.
  claim if succeeds and @text.lines().find_where(line => has_text(line)) is some(first) {
    every below in first + 1..@text.lines().size {
      if is_filled(@text.lines()[below]) {
        any hand_over(row, _) returned _ { row.line == below + 1 }
      }
    }
  } except [handle]

  // A row is just the cells of the line that it's said to be on.
  claim before hand_over(row, _) {
    row.cells.map(cell => cell.bytes) == csv.cells_of(@text.lines()[row.line - 1], ',')
  } except [handle]

  lines = @text.lines()
  (heading, names) = @read_heading(lines, required)
  var problems = List<Text>(), rows = 0, resume_at = 0
  for at in heading + 1..lines.size {
    invariant problems.size > 0 or resume_at == 0
    invariant problems.size > 0 or rows == lines[heading + 1..at].count(line => is_filled(line))
    invariant problems.size > 0 or (hand_over.calls.size == rows and hand_over never failed)
    invariant problems.size > 0 or every done in heading + 1..at {
      if is_filled(lines[done]) {
        any hand_over(row, _) returned _ { row.line == done + 1 }
      }
    }

    if at < resume_at or looks_empty(lines[at]) { continue }
    reader = read_row(lines[at], names.size) catch damage {
      problems.push(@damaged(at, damage))
      resume_at = damage.resume_at(lines, at)
      continue
    }

    if reader.row.all(cell => cell.is_blank()) { continue }
    rows += 1
    hand_over(Row { line: at + 1, names, cells: reader.row }, handle) catch bad {
      problems.push(@problem(at, bad.message))
    }
  }

  if not problems.is_empty() { fail Refused { problems } }
  rows
}
