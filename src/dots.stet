// Draws lines in Braille characters, which divide a cell into two columns and four rows of dots.
import ./viewport { Spot }

// A cell has one color. If it has dots of several inks, the one that comes later here wins.
// `plain` is for poles, sources and the spans that need no work.
pub type Ink = track | plain | suspect | down | selected

// A cell that has any of a down span shows this in place of its dots, whatever its color.
pub const cross: Char = '×'

data Cell { dots: u8 = 0, ink: Ink = :track, is_crossed: Bool = false }

pub type Dots { columns: Size, rows: Size, cells: List<Cell> }

// The bit of a Braille character for each row and column of dots.
const bits: [[u8; 2]; 4] = [[0x01, 0x08], [0x02, 0x10], [0x04, 0x20], [0x40, 0x80]]

pub fn Dots.new(columns: Size, rows: Size) -> Dots {
  Dots { columns, rows, cells: List.filled(columns * rows, Cell {}) }
}

// The track is dashed and a suspect span is thick, so they can be told apart without color.
pub fn Dots.line(edit self, from: Spot, to: Spot, ink: Ink, is_thick: Bool = false) {
  (across, down) = ((to.column - from.column) * 2.0, (to.row - from.row) * 4.0)
  steps = max(across.abs(), down.abs()).ceil().to_int_clamped(low: 1)
  for step in 0..=steps {
    if ink == :track and step % 4 >= 2 { continue }
    part = F64(step) / F64(steps)
    x = (from.column * 2.0 + across * part).floor().to_int_clamped()
    y = (from.row * 4.0 + down * part).floor().to_int_clamped()
    @set(x, y, ink)
    if is_thick and across.abs() > down.abs() { @set(x, y + 1, ink) }
    if is_thick and across.abs() <= down.abs() { @set(x + 1, y, ink) }
  }
}

fn Dots.set(edit self, x: Int, y: Int, ink: Ink) {
  if not (0 <= x < @columns * 2 and 0 <= y < @rows * 4) { return }
  edit cell = @cells[y / 4 * @columns + x / 2]
  cell.dots |= bits[y % 4][x % 2]
  if Int(ink) > Int(cell.ink) { cell.ink = ink }
  if ink == :down { cell.is_crossed = true }
}

// Returns none if the cell has no dots.
pub fn Dots.glyph(self, column: Size, row: Size) -> (Char, Ink)? {
  cell = @cells[row * @columns + column]
  if cell.dots == 0 { return none }
  if cell.is_crossed { return (cross, cell.ink) }
  (Char.of(0x2800 + u32(cell.dots)) else panic("every pattern is a character"), cell.ink)
}
