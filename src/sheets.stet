// Reads a CSV file by its column names, and gathers what's wrong with it.
import csv
import unicode

pub data Sheet { name: Text, text: Text }

// Each problem is a line for the user, which begins with its file's name.
pub data Refused { problems: List<Text> }
pub data BadRow { message: Text }

pub type Row { pub readonly line: Int, names: [Text], cells: [Text] }

// A column that the file doesn't have is empty.
pub fn Row.cell(self, column: Str) -> Str {
  at = @names.find_where(name => name == column) else return ""
  unicode.trim(@cells[at])
}

pub fn bad_value(name: Str, value: Str, reason: Str) -> BadRow {
  BadRow { message: "{name} \"{value}\" {reason}" }
}

pub fn Row.bad_cell(self, column: Str, reason: Str) -> BadRow {
  bad_value(column, @cell(column), reason)
}

pub fn Sheet.refusal(self, reason: Str) -> Refused { Refused { problems: ["{@name}: {reason}"] } }

// Read by itself, the line has a cell with something in it.
spec fn is_filled(line: Str) -> Bool {
  not line.is_empty() and any cell in csv.cells_of(line, ',') {
    any char in utf8_chars(cell) { not is_blank_char(char) }
  }
}

// The lines below the heading that aren't blank. It counts lines, since to CSV, a line that stray
// quotes have swallowed is no row at all.
pub spec fn row_count(sheet: Sheet) -> Int {
  lines = sheet.text.lines()
  heading = lines.find_where(line => not line.is_empty()) else return 0
  lines[heading + 1..].count(line => is_filled(line))
}

// Claims can't name a callback's calls, so they name this.
pub fn hand_over(row: Row, handle: fn(Row) fails BadRow) { handle(row) }

const separators = ascii_set(",\n")
const runs_on = "a quote here runs on into another row, which would be lost"

// To CSV, all that lies between two stray quotes is one cell, even if they're on different rows.
// Such a cell differs from a long note in having a whole row's commas, with a value between them.
fn hides_a_row(cells: [Text], is_value: fn(Str) -> Bool) -> Bool {
  cells.any(cell => {
    cell.has('\n')
      and cell.count(",") >= cells.size - 1
      and cell.split_in(separators).any(part => is_value(unicode.trim(part)))
  })
}

// Goes on past a bad row, so that one run reports them all, and fails at the end. `is_value` knows
// some cell that every row has, such as a time. Returns how many rows there were.
pub fn Sheet.each_row(
  self,
  required: [Str],
  is_value: fn(Str) -> Bool,
  handle: fn(Row) fails BadRow,
) -> Int {
  claim if succeeds {
    hand_over.calls.size == row_count(self) and hand_over never failed
  } except [is_value, handle]

  claim if succeeds { result == row_count(self) }

  // A row is just the cells of the line that it's said to be on.
  claim before hand_over(row, _) {
    row.cells.map(cell => cell.bytes) == csv.cells_of(@text.lines()[row.line - 1], ',')
  } except [is_value, handle]

  var problems = List<Text>(), rows = 0
  {
    var reader = csv.named_reader(@text, ',')
    if hides_a_row(reader.names, is_value) { problems.push("{@name}:{reader.line}: {runs_on}") }
    reader.rename_columns(name => name.trim().lower_ascii())
    missing = required.filter(column => not reader.names.any(name => name == column))
    if not missing.is_empty() { fail @refusal("the first line lacks {missing.join(", ")}") }

    while reader.next() {
      invariant problems.size > 0 or hand_over.calls.size == rows
      invariant problems.size > 0 or hand_over never failed
      invariant reader.separator_byte() == ',' and not reader.is_exact()

      if reader.row.all(cell => cell.is_blank()) { continue }
      if hides_a_row(reader.row, is_value) {
        problems.push("{@name}:{reader.line}: {runs_on}")
        continue
      }

      rows += 1
      hand_over(
        Row { line: reader.line, names: reader.names, cells: reader.row },
        handle,
      ) catch bad {
        problems.push("{@name}:{reader.line}: {bad.message}")
      }
    }
  } catch csv.ParseError(e) {
    problems.push("{@name}:{e.line}: {e.kind.message()}")
  }

  if not problems.is_empty() { fail Refused { problems } }
  rows
}
