import ./helpers { mistake_in, poles_file }
import ./model { Branches, Lines }
import ./csv_file { Mistake }
import ./spellings { Letter, plainly, spelled }

fn read(rows: Str) -> Network { parse(poles_file(rows)) }

test "a pole may be listed before the one that feeds it" {
  grid = read("C,B,1,0.2,160.9,5\nD,A,1,0.3,120,0\nA,,1,0,,2\nB,A,1,0.1,150,3")
  expect grid.poles.map(pole => pole.name) == ["A", "B", "C", "D"]
  expect grid.poles[2].feed == Feed { from: 1, rating_kmh: 160 }
  expect grid.poles[3].feed == Feed { from: 0, rating_kmh: 120 }
  expect grid.customers_beyond_each() == [10, 8, 5, 0]
}

test "a pole that can't be right is refused with its line" {
  (row, words) = each(
    ("B,A,1,0.2,150,3", "pole B is already on line 3"),
    (",A,1,0.2,150,3", "no name"),
    ("\u{a0},A,1,0.2,150,3", "no name"),
    ("C,Z,1,0.2,150,3", "fed_from should be a pole in this file"),
    ("C,C,1,0.2,150,3", "loop"),
    ("C,D,1,0.2,150,3\nD,C,1,0.3,150,3", "loop"),
    ("C,,1,0.2,150,3", "a rating but no fed_from"),
    ("C,B,1,0.1,150,3", "no direction"),
    ("C,B,-1,-179.9,150,3", "is 20,015 km long"),
    ("C,B,1,0.2,,3", "rating_kmh should be"),
    ("C,B,1,0.2,0,3", "rating_kmh should be"),
    ("C,B,1,0.2,150,-3", "customers should be"),
    ("C,B,1,0.2,150,2.5", "customers should be"),
    ("C,B,1,0.2,150,", "customers should be"),
  )
  mistake =
    mistake_in(poles_file("A,,1,0,,0\nB,A,1,0.1,150,3\n{row}"), parse) else panic("it was accepted")
  expect mistake.line == 4 and mistake.message.contains(words)
}

test "each number is read up to the end of its range, and refused past it" {
  (last, past) = each(
    ("1,0.1,1,0", "1,0.1,0.99,0"),
    ("1,0.1,2000,0", "1,0.1,2000.01,0"),
    ("1,0.1,150,4294967295", "1,0.1,150,4294967296"),
    ("1.00000095,0,150,0", "1.00000085,0,150,0"),  // 10.6 cm and 9.5 cm from A
  )
  expect read("A,,1,0,,0\nB,A,{last}") succeeds
  expect read("A,,1,0,,0\nB,A,{past}") fails Mistake { line: some(3), .. }
}

expect read("A,,1,0,,0") fails Mistake { line: none, .. }

// Pole i is fed from an earlier one, and the rows are written in the order of their keys.
data Branch { feeder: u8, customers: u8, key: u8 }

test "the order of the rows changes nothing" (branches: List<Branch>) {
  var rows: List<(u8, Text)> = [(128, "S,,0,0,,0"), (128, "P0,S,0,0.1,99,0")]
  var beyond = List.filled(branches.size + 1, 0)
  for at, branch in branches {
    row = "P{at + 1},P{branch.feeder % (at + 1)},{F64(at + 1) / 1e5},0.1,99,{branch.customers}"
    rows.push((branch.key, row))

    var pole = at + 1
    loop {
      beyond[pole] += branch.customers
      if pole == 0 { break }
      pole = branches[pole - 1].feeder % pole
    }
  }

  grid = read(rows.sorted_by(row => row.0).map(row => row.1).join("\n"))
  totals = grid.customers_beyond_each()
  expect grid.poles.size == rows.size
  for at, customers in beyond {
    expect grid.poles.find_where(pole => pole.name == "P{at}").map(i => totals[i]) == customers
  }
}

test "a pole that's pasted in again with a no-break space is still named twice" {
  expect read("S,,1,0,,0\nA,S,1,0.1,150,40\nA\u{a0},S,1,0.1,150,40") fails Mistake {
    line: some(4),
    ..,
  }
}

test "two rows are one pole named twice exactly when their names look the same" (
  letters: [Letter; 3],
  other_kind: u8?,
  padding: (u8, u8),
) {
  blanks = ["", " ", "\u{a0}", "\u{3000}", "\u{200b} "]
  var others = letters
  if other_kind is some(kind) { others[1].kind = kind }
  first = spelled(letters, letter => letter.ways.0)
  second = blanks[padding.0 % blanks.size]
    + spelled(others, letter => letter.ways.1)
    + blanks[padding.1 % blanks.size]

  rows = "S,,1,0,,0\n{first},S,1,0.1,150,40\n{second},S,1,0.1,150,40"
  if plainly(letters).is_empty() {
    expect read(rows) fails Mistake { line: some(3), message: "the pole has no name" }
  } else if plainly(others).is_empty() {
    expect read(rows) fails Mistake { line: some(4), message: "the pole has no name" }
  } else if plainly(letters) == plainly(others) {
    expect read(rows) fails Mistake { line: some(4), .. }
  } else {
    expect read(rows).customers() == 80
  }
}

test "a span of 49.9 km is accepted, and one that's any longer than 50 km is refused" {
  for north in ["13.449", "13.44966"] {
    expect read("S,,13,124,,0\nP,S,{north},124,150,5") succeeds
  }

  (north, length) =
    each(("13.451", "50.1"), ("13.45", "50.038"), ("13.449661", "50.001"), ("14", "111"))
  message =
    "the span from S to P is {length} km long, but the limit is 50 km, so check their places"
  expect mistake_in(poles_file("S,,13,124,,0\nP,S,{north},124,150,5"), parse)
    == Mistake { line: 3, message }
}

test "a span is refused exactly when it's over 50 km, at the line of the pole that it feeds" (
  branches: Branches,
  last: model.Branch,
  length: u16,
  bearing: u16,
) {
  var lines = Lines.new((each(0.0, -60.0), 180.0), branches)
  (feeder, fed) = (last.feeder % lines.poles.size, lines.poles.size)
  km = F64(length % each(100, 20_000)) + 0.01
  (north, east) = model.sail(lines.poles[feeder].place, km, F64(bearing))
  place = (north, east.floor_mod(360.0))
  lines.poles.push(model.Pole { place, feeder, rating: 150, customers: 1, key: last.key })

  refusal = mistake_in(poles_file(lines.rows()), parse)
  expect (refusal is not none) == (km > 50.0)
  if refusal is some(mistake) {
    expect mistake.line is some(line) and lines.rows().lines()[line - 2].starts_with("P{fed},")
    rest = mistake.message.trim_prefix("the span from P{feeder} to P{fed} is ")
    expect rest.cut(' ').0.replace(",", "").to_float() is some(told) and told.is_near(km, 0.02)
  }
}
