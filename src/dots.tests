const left = Spot { column: 0.0, row: 0.3 }
const right = Spot { column: 4.0, row: 0.3 }

fn drawn(ink: Ink, is_thick: Bool) -> Text {
  var dots = Dots.new(4, 1), text = ""
  dots.line(left, right, ink, is_thick)
  for column in 0..4 {
    text.push_char(dots.glyph(column, 0).map(glyph => glyph.0) else ' ')
  }

  text
}

test drawn {
  :plain, false  => "⠒⠒⠒⠒"
  :suspect, true => "⠶⠶⠶⠶"
  :track, false  => "⠒ ⠒ "
}

test "a plain span never hides a suspect one in the same cell" {
  var dots = Dots.new(4, 1)
  for ink in each([Ink.plain, :suspect], [:suspect, :plain]) { dots.line(left, right, ink) }
  expect dots.glyph(0, 0) is some((_, :suspect))
}
