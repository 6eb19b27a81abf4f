// Reads a CSV file by its column names, and gathers what's wrong with it.
import csv
import unicode

pub data Sheet { name: Text, text: Text }

// Each problem is a line for the user, which begins with its file's name.
pub data Refused { problems: List<Text> }
pub data BadRow { message: Text }

pub type Row { pub readonly line: Int, names: [Text], cells: [Text] }

// A column that the file doesn't have is empty.
pub fn Row.cell(self, column: Str) -> Str {
  at = @names.find_where(name => name == column) else return ""
  unicode.trim(@cells[at])
}

pub fn Row.bad_cell(self, column: Str, reason: Str) -> BadRow {
  BadRow { message: "{column} \"{@cell(column)}\" {reason}" }
}

pub fn Sheet.refusal(self, reason: Str) -> Refused { Refused { problems: ["{@name}: {reason}"] } }

// Goes on past a bad row, so that one run reports them all, and fails at the end.
pub fn Sheet.each_row(self, required: [Str], handle: fn(Row) fails BadRow) {
  var problems = List<Text>()
  {
    var reader = csv.named_reader(@text, ',')
    reader.rename_columns(name => name.trim().lower_ascii())
    missing = required.filter(column => not reader.names.any(name => name == column))
    if not missing.is_empty() { fail @refusal("the first line lacks {missing.join(", ")}") }

    while reader.next() {
      if reader.row.all(cell => cell.is_blank()) { continue }
      handle(Row { line: reader.line, names: reader.names, cells: reader.row }) catch bad {
        problems.push("{@name}:{reader.line}: {bad.message}")
      }
    }
  } catch csv.ParseError(e) {
    problems.push("{@name}:{e.line}: {e.kind.message()}")
  }

  if not problems.is_empty() { fail Refused { problems } }
}
