// What the crews have found on each span, and the file that keeps it.
import ./network { Network }
import ./sheet

// `status` is its word in the file, and `key` marks a span with it.
pub table Finding | status: Str | key: Char {
  unchecked       | ""          | 'c'
  sound           | "sound"     | 'o'
  down            | "down"      | 'x'
  repaired        | "repaired"  | 'r'
}

// A file that's missing reads as this.
const headings = "pole,status\n"

pub type Findings {
  // By the index of the pole that the span feeds.
  pub readonly by_span: List<Finding>,
  // There's none without `--findings`.
  path: Path? = none,
}

// Every span is unchecked, and stays so.
pub fn Findings.without_file(grid: Network) -> Findings {
  Findings { by_span: List.filled(grid.poles.size, Finding.unchecked) }
}

// `text` is none if the file is missing.
pub fn parse(take path: Path, text: Str?, grid: Network) -> Findings {
  var index_of_name = Map<Text, Size>()
  for index, pole in grid.poles { index_of_name[pole.name] = index }

  var found = Findings { ..Findings.without_file(grid), path }
  var line_of_span = Map<Size, Size>()
  for row in sheet.rows_if_any(text else headings, ["pole", "status"]) {
    name = row.text("pole")
    span = index_of_name.get(name) else fail row.wrong_cell("pole", "in the file of poles")
    if grid.poles[span].feed is none {
      fail row.mistake("pole {name} is a source, so no span feeds it")
    }

    if line_of_span.get(span) is some(line) {
      fail row.mistake("pole {name} is already on line {line}")
    }

    line_of_span[span] = row.line
    found.by_span[span] = Finding.all.first_where(finding => finding.status == row.text("status"))
      else fail row.wrong_cell("status", "sound, down, repaired or empty")
  }

  found
}

pub fn Findings.has_file(self) -> Bool { @path is not none }
