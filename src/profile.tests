import ./helpers { profile_file }
import ./csv_file { Mistake }

fn read(rows: Str) -> Profile { parse(profile_file(rows)) }

test "the wind rises from a calm center, is steady between rows and ends with the table" {
  profile = read("1,100\n3,50\n5,20")
  for (radii, share) in [
    (0.0, 0.0),
    (0.25, 0.25),
    (1.0, 1.0),
    (2.0, 0.75),
    (5.0, 0.2),
    (5.01, 0.0),
  ] {
    expect profile.share_at(radii).is_near(share, 1e-12)
  }
}

expect read("0,80\n2,40").share_at(0.0) == 0.8

test "a row that can't be right is refused with its line" {
  row = each("1,50", "0.5,50", "2,-1", "2,201")
  expect read("1,100\n{row}") fails Mistake { line: some(3), .. }
}

expect read("1,100") fails Mistake { line: some(2), .. }

test "each number is read up to the end of its range, and refused past it" {
  expect read("0,0\n100000,200").share_at(100_000.0) == 2.0
  expect read("-0.01,0\n1,100") fails Mistake { line: some(2), .. }
  expect read("0,0\n100000.01,100") fails Mistake { line: some(3), .. }
}

test "a table has to reach 10%" {
  expect read("0,0\n1,9.9\n2,9.9\n20,0") fails Mistake { line: some(3), .. }
  expect read("1,0\n20,0") fails Mistake { line: some(2), .. }
  expect read("0,0\n1,10\n20,0").share_at(1.0) == 0.1
}

type Tenths = Int where 0 <= it <= 110

test "a table is refused exactly when it stays under 10%, at the first line with its largest value" (
  tenths: [Tenths; 4],
  starts_at_center: Bool,
) {
  // An empty row follows each, so that a row's line isn't just its position.
  var rows = "", largest = 0
  for at, value in tenths {
    rows.add("{if starts_at_center { at } else { at + 1 }},{F64(value) / 10.0}\n,\n")
    if value > tenths[largest] { largest = at }
  }

  _ = read(rows) catch mistake {
    expect tenths[largest] < 100 and mistake.line == 2 + 2 * largest
    expect mistake.message.contains("87% is written 87")
    return
  }

  expect tenths[largest] >= 100
}
