// Reads a CSV file by its column names, and gathers what's wrong with it.
//
// Each line is read by itself. To CSV, all that lies between two stray quotes is one cell, even if
// they're on different rows, and nothing can tell that from a long note.
import csv
import unicode
import ./refusals { Refused }

pub data Sheet { name: Text, text: Text }

pub data BadRow { message: Text }

pub type Row { pub readonly line: Int, names: [Text], cells: [Text] }

// A column that the file doesn't have is empty.
pub fn Row.cell(self, column: Str) -> Str {
  at = @names.find_where(name => name == column) else return ""
  unicode.trim(@cells[at])
}

pub fn bad_value(name: Str, value: Str, reason: Str) -> BadRow {
  BadRow { message: "{name} \"{value}\" {reason}" }
}

pub fn Row.bad_cell(self, column: Str, reason: Str) -> BadRow {
  bad_value(column, @cell(column), reason)
}

pub fn Sheet.refusal(self, reason: Str) -> Refused { Refused { problems: ["{@name}: {reason}"] } }

spec fn has_text(line: Str) -> Bool {
  any byte in line.bytes { byte != ' ' and byte != '\t' }
}

// Read by itself, the line has a cell with something in it.
spec fn is_filled(line: Str) -> Bool {
  opaque
  has_text(line) and any cell in csv.cells_of(line, ',') {
    any char in utf8_chars(cell) { not is_blank_char(char) }
  }
}

// The lines below the heading that aren't blank. It counts lines, since to CSV, a line that stray
// quotes have swallowed is no row at all.
pub spec fn row_count(sheet: Sheet) -> Int {
  lines = sheet.text.lines()
  heading = lines.find_where(line => has_text(line)) else return 0
  lines[heading + 1..].count(line => is_filled(line))
}

// Claims can't name a callback's calls, so they name this.
pub fn hand_over(row: Row, handle: fn(Row) fails BadRow) { handle(row) }

fn looks_empty(line: Str) -> Bool { line.bytes.all(byte => byte is ' ' | '\t') }

// Returns a reader that holds the line's cells.
fn read_line(line: Str) -> csv.Reader {
  claim if succeeds and has_text(line) {
    is_filled(line) == not result.row.all(cell => cell.is_blank())
  }

  var reader = csv.reader_with_blank_lines(line, ',')
  _ = reader.next()

  // A CR by itself is a line break too, and one that CSV has let through is inside quotes.
  if line.has('\r') { fail csv.ParseError { line: 1, kind: :unclosed_quote } }
  reader
}

fn column_names(line: Str) -> List<Text> {
  // A byte-order mark is still here if a blank line was put above it.
  heading = line.trim_prefix("\u{feff}")
  _ = read_line(heading)
  var reader = csv.named_reader(heading, ',')
  reader.rename_columns(name => name.trim().lower_ascii())
  reader.names
}

fn has_odd_quotes(line: Str) -> Bool { line.count("\"") % 2 == 1 }

// `at` counts the lines from 0.
fn Sheet.problem(self, at: Int, message: Str) -> Text { "{@name}:{at + 1}: {message}" }

fn Sheet.damage(self, at: Int, kind: csv.ErrorKind) -> Text {
  if kind is not :unclosed_quote { return @problem(at, "{kind.message()}") }
  @problem(at, "a quote isn't closed on this line, and a row has to be on one line")
}

fn Sheet.lacking(self, columns: [Str]) -> Refused {
  @refusal("the first line lacks {columns.join(", ")}")
}

// Goes on past a bad row, so that one run reports them all, and fails at the end. Returns how many
// rows there were.
pub fn Sheet.each_row(self, required: [Str], handle: fn(Row) fails BadRow) -> Int {
  claim if succeeds {
    hand_over.calls.size == row_count(self) and hand_over never failed
  } except [handle]

  claim if succeeds { result == row_count(self) }

  // No line below the heading is passed over, unless it's blank.
  claim if succeeds and @text.lines().find_where(line => has_text(line)) is some(first) {
    every below in first + 1..@text.lines().size {
      if is_filled(@text.lines()[below]) {
        any hand_over(row, _) returned _ { row.line == below + 1 }
      }
    }
  } except [handle]

  // A row is just the cells of the line that it's said to be on.
  claim before hand_over(row, _) {
    row.cells.map(cell => cell.bytes) == csv.cells_of(@text.lines()[row.line - 1], ',')
  } except [handle]

  lines = @text.lines()
  heading = lines.find_where(line => not looks_empty(line)) else fail @lacking(required)
  names = column_names(lines[heading]) catch e {
    fail Refused { problems: [@damage(heading, e.kind)] }
  }

  missing = required.filter(column => not names.any(name => name == column))
  if not missing.is_empty() { fail @lacking(missing) }

  var problems = List<Text>(), rows = 0, is_in_quotes = false
  for at in heading + 1..lines.size {
    invariant problems.size > 0 or not is_in_quotes
    invariant problems.size > 0 or rows == lines[heading + 1..at].count(line => is_filled(line))
    invariant problems.size > 0 or (hand_over.calls.size == rows and hand_over never failed)
    invariant problems.size > 0 or every done in heading + 1..at {
      if is_filled(lines[done]) {
        any hand_over(row, _) returned _ { row.line == done + 1 }
      }
    }

    line = lines[at]
    if looks_empty(line) { continue }

    // This is the rest of a row that's been refused for running on.
    if is_in_quotes {
      is_in_quotes = not has_odd_quotes(line)
      continue
    }

    reader = read_line(line) catch e {
      problems.push(@damage(at, e.kind))
      if e.kind is not :unclosed_quote { break }
      is_in_quotes = has_odd_quotes(line)
      continue
    }

    if reader.row.size != names.size {
      problems.push(@damage(at, :wrong_cell_count))
      break
    }

    if reader.row.all(cell => cell.is_blank()) { continue }
    rows += 1
    hand_over(Row { line: at + 1, names, cells: reader.row }, handle) catch bad {
      problems.push(@problem(at, bad.message))
    }
  }

  if not problems.is_empty() { fail Refused { problems } }
  rows
}
