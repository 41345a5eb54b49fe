import io
import system { FakeDisk }
import ./helpers { findings_file, sample_survey, short_line, survey_of }
import ./screens { Viewer, end, frame_after, screen_after, side_of, with_findings }

with Fs, Disk, FileInfo, FileControl = FakeDisk.new()

test "the ranking shows each span's wind, rating, load and customers" {
  screen = screen_after("")
  expect screen.contains("1 B–C ← 98/50 196%! 4,000")
  expect screen.contains("2 S–A ← 98/90 108%! 4,320")
  expect screen.contains("3 A–B ↙ 75/90 83% 4,300")
}

test "only a suspect span's load is red" {
  cells = screens.cells_of(frame_after("", survey_of(short_line))).flat_map(row => copy row)
  expect screens.text_of(cells.filter(cell => cell.style.color == :red)) == "196%!108%!"
}

test "the ranking shows each finding, and none changes a wind, a load or the order" {
  io.save("findings.csv", findings_file("A,sound\nB,down\nC,repaired"))
  var viewer = Viewer.new(survey_of(short_line), with_findings)
  screen = viewer.press("")
  expect screen.contains("│1 B–C repaired ← 98/50 196%r 4,000")
  expect screen.contains("│2 S–A sound ← 98/90 108%o 4,320")
  expect screen.contains("│3 A–B down ↙ 75/90 83%x 4,300")

  cells = screens.cells_of(viewer.frame_after("")).flat_map(row => copy row)
  expect screens.text_of(cells.filter(cell => cell.style.color == :red)).trim() == "83%x"
}

test "a finding takes no room from a span's name" {
  io.save("findings.csv", findings_file("D29,repaired"))
  var viewer = Viewer.new(sample_survey(), with_findings)
  expect viewer.press("").contains(" 5 D28–D29 ↓ 191/170 112%r 1,773")
}

test "the ranking tells spans apart when every pole has a utility's prefix" {
  lines = side_of(frame_after("", sample_survey(rows: helpers.prefixed_poles())))
  for (rank, pole, numbers) in [(1, "VIRAC-C7", "188/130"), (2, "VIRAC-C4", "164/130")] {
    cells = lines[rank].words().list()
    expect cells[1].starts_with("…") and cells[1].ends_with(pole) and cells[3] == numbers
  }
}

// A letter of a name, how it's drawn, and how many columns that takes.
type DrawnLetter = (Text, Text, Int)

const letters: List<DrawnLetter> = [
  ("A", "A", 1),
  ("-", "-", 1),
  ("ñ", "ñ", 1),
  ("n\u{303}", "n\u{303}", 1),
  ("風", "風", 2),
  ("\x01", "?", 1),
]

fn letters_of(text: Str) -> List<DrawnLetter> {
  text.char_list().map(char => ("{char}", "{char}", 1))
}

fn fitted(name: [DrawnLetter], room: Int) -> Text {
  var first = 0
  while name[first..].sum(letter => letter.2) + min(first, 1) > room { first += 1 }
  "…".repeat(min(first, 1)) + name[first..].map(letter => letter.1).join("")
}

type Prefix = List<u8> where it.size <= 24

test "a name in the ranking is whole if it fits, and otherwise keeps all of its end that does" (
  prefix: Prefix,
  customers: u16,
  extra_columns: u8,
) {
  start = prefix.map(kind => letters[kind % letters.size])
  written = start.map(letter => letter.0).join("")

  // The spans tie, so they're ranked from the source outward.
  var rows = "{written}0,,40,10,,0"
  for i in 1..=25 {
    rows.add("\n{written}{i},{written}{i - 1},40,10.{i.zero_pad(3)},99,{customers}")
  }

  survey = survey_of(rows)

  for keys in ["", end] {
    lines = side_of(frame_after(keys, survey, (80 + Int(extra_columns) % 80, 24)))
    room = lines[0].cut_text(" Est/rated").0.trim_start().trim_prefix("# ").size
    for line in lines[1..] {
      cells = line.words().list()
      rank = cells[0].to_int() else panic("a row starts with its rank")
      expect cells[1]
        == fitted(start + letters_of("{rank - 1}–") + start + letters_of("{rank}"), room)
    }
  }
}
