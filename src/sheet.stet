// Reads the CSV files that staff save from a spreadsheet.
import csv
import unicode

pub data Row { line: Int, cells: List<Text> }
pub data Problem { line: Int, message: Text }

// Trims the cells, and leaves out the rows that have nothing in them.
pub fn rows(text: Str) -> List<Row> {
  // Excel separates cells with semicolons in Indonesia.
  var reader = csv.reader(text, csv.guess_separator(text)), found = List<Row>()
  loop {
    has_row = reader.next() catch e { fail Problem { line: e.line, message: "{e.kind.message()}" } }
    if not has_row { return found }
    cells = reader.row.map(cell => Text(unicode.trim(cell)))
    if cells.any(cell => not cell.is_empty()) { found.push(Row { line: reader.line, cells }) }
  }
}

pub fn Row.problem(self, message: Str) -> Problem { Problem { line: @line, message } }

expect rows("\u{feff}a; b\r\n;\r\nc;d,e\r\n")
  == [Row { line: 1, cells: ["a", "b"] }, Row { line: 3, cells: ["c", "d,e"] }]

expect rows("a,b\nc,\"d\n") fails Problem { line: 2, message: "a quote isn't closed" }
