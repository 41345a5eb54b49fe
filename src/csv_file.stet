// Reads and edits a CSV file whose first row names its columns, and says where a mistake is.
import csv
import ./geo

// Something wrong in a file. It has no line if it's about the file as a whole.
pub data Mistake { line: Size?, message: Text }

pub type Row { pub readonly line: Size, cells: Map<Text, Text> }

pub fn text_of(contents: [u8]) -> Str {
  contents.utf8() else {
    line = contents.split('\n').list().find_where(line => line.utf8() is none).map(at => at + 1)
    fail Mistake { line, message: "it isn't UTF-8, so save the file as CSV UTF-8" }
  }
}

// Returns the rows, of which there's at least one. They have only the columns that are asked for,
// in whatever order and case the file gives them.
pub fn rows(text: Str, columns: [Str]) -> List<Row> {
  claim if succeeds { result.size > 0 }

  all_rows = rows_if_any(text, columns)
  if all_rows.is_empty() {
    fail Mistake { line: none, message: "it has no rows below its headings" }
  }

  all_rows
}

// Like `rows`, for a file that may have only its headings.
pub fn rows_if_any(text: Str, columns: [Str]) -> List<Row> {
  read_rows(text, columns) catch csv.ParseError(error) {
    fail Mistake { line: error.line, message: "{error.kind.message()}" }
  }
}

// Reads the first row, and returns where each of the columns is.
fn read_headings(edit reader: csv.Reader, columns: [Str]) -> List<Size> {
  // `csv.named_reader` would refuse a repeated heading even over columns that aren't needed.
  _ = reader.next()
  headings = reader.row.map(heading => heading.trim().lower_ascii())
  columns.map(column => {
    at = headings.find_where(heading => heading == column) else {
      message = "there's no {column} column (it needs {columns.join(", ")})"
      fail Mistake { line: reader.line, message }
    }

    if headings[at + 1..].any(heading => heading == column) {
      fail Mistake { line: reader.line, message: "there's more than one {column} column" }
    }

    at
  })
}

fn read_rows(text: Str, columns: [Str]) -> List<Row> {
  var reader = csv.reader(text, ',')
  positions = read_headings(edit reader, columns)
  width = reader.row.size
  var all_rows = List<Row>()
  while reader.next() {
    if reader.row.size != width {
      message = "it should have {width} cells, one for each heading, but has {reader.row.size}"
      fail Mistake { line: reader.line, message }
    }

    // A spreadsheet writes an empty row as a line of commas.
    if reader.row.all(cell => cell.is_blank()) { continue }

    var cells = Map<Text, Text>()
    for index, column in columns { cells[column] = reader.row[positions[index]].trim() }
    all_rows.push(Row { line: reader.line, cells })
  }

  all_rows
}

// Sets cells of `column` in a text whose rows have been read without a mistake, and leaves the rest
// byte for byte. `cells` goes by each row's cell in `key_column`. A key with no row gets one at the
// end, and a key whose cell is none loses its row.
pub fn with_cells(text: Str, key_column: Str, column: Str, cells: Map<Text, Text?>) -> Text {
  {
    var reader = csv.reader(text, ',')
    positions = read_headings(edit reader, [key_column, column])
    (key_at, cell_at, width) = (positions[0], positions[1], reader.row.size)

    var changes = List<csv.Change>(), listed = Set<Text>()
    while reader.next() {
      key = reader.row[key_at].trim()
      cell = cells.get(key) else continue
      listed.add(key)
      changes.push(
        if cell is some(value) {
          :set(reader.row_number, cell_at, value)
        } else {
          :remove(reader.row_number)
        }
      )
    }

    for key, cell in cells {
      if listed.has(key) { continue }
      value = cell else continue
      var row = List.filled(width, Text())
      (row[key_at], row[cell_at]) = (key, value)
      changes.push(:append(row))
    }

    // A writer for people would put a ' before some keys, which then wouldn't read back.
    csv.with_changes(text, csv.Writer.for_programs(',', line_ending: :lf), changes)
  } catch _ {
    panic("the text has been read before")
  }
}

pub fn Row.text(self, column: Str) -> Str {
  @cells.get(column) else panic("a row is only asked for the columns that it was read with")
}

pub fn Row.number(self, column: Str, low: F64, high: F64) -> F64 {
  if @text(column).to_float() is some(number) and low <= number <= high { return number }
  fail @wrong_cell(column, "a number from {low} to {high}")
}

// Reads the columns lat and lon. Some agencies count longitude on past 180°E.
pub fn Row.place(self) -> geo.Point {
  geo.point(@number("lat", -90.0, 90.0), @number("lon", -180.0, 360.0))
}

pub fn Row.wrong_cell(self, column: Str, expected: Str) -> Mistake {
  @mistake("{column} should be {expected}, but it's \"{@text(column)}\"")
}

pub fn Row.mistake(self, message: Str) -> Mistake { Mistake { line: @line, message } }
