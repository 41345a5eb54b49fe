// Reads the rows of a CSV file whose first row names its columns, and says where a mistake is.
import csv
import ./geo

// Something wrong in a file. It has no line if it's about the file as a whole.
pub data Mistake { line: Size?, message: Text }

pub type Row { pub readonly line: Size, cells: Map<Text, Text> }

pub fn text_of(contents: [u8]) -> Str {
  contents.utf8() else {
    line = contents.split('\n').list().find_where(line => line.utf8() is none).map(at => at + 1)
    fail Mistake { line, message: "it isn't UTF-8, so save the file as CSV UTF-8" }
  }
}

// Returns the rows, of which there's at least one. They have only the columns that are asked for,
// in whatever order and case the file gives them.
pub fn rows(text: Str, columns: [Str]) -> List<Row> {
  claim if succeeds { result.size > 0 }

  found = rows_if_any(text, columns)
  if found.is_empty() {
    fail Mistake { line: none, message: "it has no rows below its headings" }
  }

  found
}

// Like `rows`, for a file that may have only its headings.
pub fn rows_if_any(text: Str, columns: [Str]) -> List<Row> {
  read_rows(text, columns) catch csv.ParseError(error) {
    fail Mistake { line: error.line, message: "{error.kind.message()}" }
  }
}

fn read_rows(text: Str, columns: [Str]) -> List<Row> {
  // `csv.named_reader` would refuse a repeated heading even over columns that aren't needed.
  var reader = csv.reader(text, ',')
  _ = reader.next()
  headings = reader.row.map(heading => heading.trim().lower_ascii())
  positions = columns.map(column => {
    at = headings.find_where(heading => heading == column) else {
      message = "there's no {column} column (it needs {columns.join(", ")})"
      fail Mistake { line: reader.line, message }
    }

    if headings[at + 1..].any(heading => heading == column) {
      fail Mistake { line: reader.line, message: "there's more than one {column} column" }
    }

    at
  })

  var found = List<Row>()
  while reader.next() {
    if reader.row.size != headings.size {
      message =
        "it should have {headings.size} cells, one for each heading, but has {reader.row.size}"
      fail Mistake { line: reader.line, message }
    }

    // A spreadsheet writes an empty row as a line of commas.
    if reader.row.all(cell => cell.is_blank()) { continue }

    var cells = Map<Text, Text>()
    for index, column in columns { cells[column] = reader.row[positions[index]].trim() }
    found.push(Row { line: reader.line, cells })
  }

  found
}

pub fn Row.text(self, column: Str) -> Str {
  @cells.get(column) else panic("a row is only asked for the columns that it was read with")
}

pub fn Row.number(self, column: Str, low: F64, high: F64) -> F64 {
  if @text(column).to_float() is some(number) and low <= number <= high { return number }
  fail @wrong_cell(column, "a number from {low} to {high}")
}

// Reads the columns lat and lon. Some agencies count longitude on past 180°E.
pub fn Row.place(self) -> geo.Point {
  geo.point(@number("lat", -90.0, 90.0), @number("lon", -180.0, 360.0))
}

pub fn Row.wrong_cell(self, column: Str, expected: Str) -> Mistake {
  @mistake("{column} should be {expected}, but it's \"{@text(column)}\"")
}

pub fn Row.mistake(self, message: Str) -> Mistake { Mistake { line: @line, message } }
