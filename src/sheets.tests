// Lists the column `a`, and refuses a cell that says "bad".
fn column_a(text: Str) -> List<Text> {
  var cells = List<Text>()
  _ = Sheet { name: "f.csv", text }.each_row(
    ["a", "b"],
    cell => cell.to_int() is not none,
    row => {
      if row.cell("a") == "bad" { fail row.bad_cell("a", "is bad") }
      cells.push(row.cell("a"))
    },
  )

  cells
}

test "a spreadsheet's export is read" {
  expect column_a("\u{feff}B,other, A \r\n1,2, x \r\n,,\r\n\r\n3,4,\"y, z\"\r\n") == ["x", "y, z"]
}

test "missing columns are named" {
  expect column_a(each("", "c\n1\n")) fails Refused {
    problems: ["f.csv: the first line lacks a, b"],
  }
}

test "each bad row is reported, up to any damage" {
  _ = column_a("a,b\nbad,1\nok,2\nbad,3\n\"open,4\n") catch refused {
    expect refused.problems
      == [`f.csv:2: a "bad" is bad`, `f.csv:4: a "bad" is bad`, "f.csv:5: a quote isn't closed"]
    return
  }

  panic("it should have been refused")
}
