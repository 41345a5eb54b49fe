// What the crews have found on each span, and the file that keeps it.
import file_changes { Snapshot }
import io
import ./network { Network }
import ./csv_file

// `word` is what the file's status column has for it, and `key` marks a span with it.
pub table Finding | word: Str  | key: Char {
  unchecked       | ""         | 'c'
  sound           | "sound"    | 'o'
  down            | "down"     | 'x'
  repaired        | "repaired" | 'r'
}

// A file that's missing reads as this.
const headings = "pole,status\n"

// With no finding, the span is unchecked and has no row in the file.
data Change { span: Size, finding: Finding? }

// The span that a key was pressed on, and the changes that would undo that key.
data UndoStep { pressed_on: Size, changes: List<Change> }

pub type Findings {
  // By the index of the pole that the span feeds.
  pub readonly by_span: List<Finding>,
  // Whether the file lists that pole, as it may with an empty status.
  has_row: List<Bool>,
  // There's none without `--findings`.
  path: Path? = none,
  // What the file had when it was last read or saved, or none if it's missing.
  text: Text? = none,
  // One for each of this run's keys that changed a finding, with the latest last.
  undo_steps: List<UndoStep> = [],
}

// Every span is unchecked, and stays so.
pub fn Findings.without_file(grid: Network) -> Findings {
  Findings {
    by_span: List.filled(grid.poles.size, Finding.unchecked),
    has_row: List.filled(grid.poles.size, false),
  }
}

// `text` is none if the file is missing.
pub fn parse(take path: Path, text: Str?, grid: Network) -> Findings {
  var index_of_name = Map<Text, Size>()
  for index, pole in grid.poles { index_of_name[pole.name] = index }

  var findings = Findings { ..Findings.without_file(grid), path, text }
  var line_of_span = Map<Size, Size>()
  for row in csv_file.rows_if_any(text else headings, ["pole", "status"]) {
    name = row.text("pole")
    span = index_of_name.get(name) else fail row.wrong_cell("pole", "in the file of poles")
    if grid.poles[span].feed is none {
      fail row.mistake("pole {name} is a source, so no span feeds it")
    }

    if line_of_span.get(span) is some(line) {
      fail row.mistake("pole {name} is already on line {line}")
    }

    line_of_span[span] = row.line
    findings.has_row[span] = true
    findings.by_span[span] = Finding.all.first_where(finding => finding.word == row.text("status"))
      else fail row.wrong_cell("status", "sound, down, repaired or empty")
  }

  findings
}

pub fn Findings.has_file(self) -> Bool { @path is not none }

// Returns false if the span had that finding already.
pub fn Findings.mark(edit self, grid: Network, span: Size, finding: Finding) -> Bool {
  if @by_span[span] == finding { return false }
  @mark_all(grid, [span], finding, pressed_on: span)
  true
}

// Marks as sound each unchecked span from the source to this one. Returns how many there were.
pub fn Findings.patrol(edit self, grid: Network, last: Size) -> Size {
  // A patrol never overwrites a finding, or marks a span that's off its way.
  claim if succeeds {
    every span, had in old @by_span {
      is_marked = had == :unchecked and network.is_beyond(grid.poles, last, span)
      @by_span[span] == if is_marked { Finding.sound } else { had }
    }
  }

  spans = grid.spans_to(last).filter(span => @by_span[span] == :unchecked)
  if not spans.is_empty() { @mark_all(grid, spans, :sound, pressed_on: last) }
  spans.size
}

// Returns the span that the latest mark or patrol was pressed on, of those that are left to undo.
pub fn Findings.span_to_undo(self) -> Size? { @undo_steps.last()?.pressed_on }

// Takes back the latest mark or patrol, if there is one. Returns how many spans it had changed.
pub fn Findings.undo(edit self, grid: Network) -> Size {
  step = @undo_steps.last() else return 0
  @apply(grid, step.changes)
  _ = @undo_steps.pop()
  step.changes.size
}

fn Findings.mark_all(edit self, grid: Network, spans: [Size], finding: Finding, pressed_on: Size) {
  claim @by_span.size == old @by_span.size
  claim if succeeds {
    every span, had in old @by_span {
      @by_span[span] == if spans.has(span) { finding } else { had }
    }
  }

  changes = spans.map(span => {
    Change { span, finding: if @has_row[span] { some(@by_span[span]) } else { none } }
  })

  @apply(grid, spans.map(span => Change { span, finding }))
  @undo_steps.push(UndoStep { pressed_on, changes })
}

fn Findings.apply(edit self, grid: Network, changes: [Change]) {
  // A finding changes only once it's saved.
  claim if fails { @by_span == old @by_span }
  claim if succeeds { save returned _ }

  cells = Map.of(
    changes,
    change => ("{grid.poles[change.span].name}", change.finding.map(finding => "{finding.word}")),
  )
  text = csv_file.with_cells(@text else headings, "pole", "status", cells)
  save(@path else panic("only findings that have a file are changed"), @text, text)

  @text = text
  for change in changes {
    @by_span[change.span] = change.finding else :unchecked
    @has_row[change.span] = change.finding is not none
  }
}

// With `in_doubt`, the disk failed twice, and the file may be the old one or the new.
pub type Unsaved = changed | failed(io.Error) | in_doubt

fn save(path: Path, old_text: Str?, text: Str) {
  claim if succeeds { Snapshot.replace_if_unchanged returned _ }

  // Replacing checks this too. But it may fail sooner, and then the same finding, saved by someone
  // else, would be taken back below.
  snapshot = file_changes.snapshot(path) catch error { fail Unsaved.failed(error) }
  if snapshot.bytes != old_text.map(had => copy had.bytes) { fail Unsaved.changed }

  // Without a mode, a new file would be private to this user.
  snapshot.replace_if_unchanged(path, text.bytes, mode: 0o666) catch error {
    if error.reason is :changed { fail Unsaved.changed }
    take_back(path, old_text, text) catch _ { fail Unsaved.in_doubt }
    fail Unsaved.failed(error)
  }
}

// A save's last sync can fail after the new file has taken the old one's place.
fn take_back(path: Path, old_text: Str?, text: Str) {
  snapshot = file_changes.snapshot(path)
  if snapshot.bytes != copy text.bytes { return }
  if old_text is some(had) {
    snapshot.replace_if_unchanged(path, had.bytes)
  } else {
    snapshot.remove_if_unchanged(path)
  }
}
