// Reads dark writing off the canvas, from left to right, by the shapes of its letters.
import ./picture { Picture }
import ./rules/vector { Vector, xy }

// Each shape has five rows of three cells, from the top.
type Font = List<(Text, Text)>

pub const capitals: Font = [
  ("A", ".#. .#. #.# ### #.#"), ("B", "### #.# ### #.# ###"), ("C", ".## #.. #.. #.. .##"),
  ("D", "##. #.# #.# #.# ##."), ("E", "### #.. ### #.. ###"), ("K", "#.# ##. ##. ##. #.#"),
  ("L", "#.. #.. #.. #.. ###"), ("N", "#.# ### ### ### #.#"), ("O", ".#. #.# #.# #.# .#."),
  ("P", "### #.# ### #.. #.."),
]

pub const measures: Font = [
  ("1", "##. .#. .#. .#. ###"), ("3", "### ..# .## ..# ###"), ("4", ".#. .#. #.# ### ..#"),
  ("5", "### #.. ### ..# ###"), ("6", ".## #.. ### #.# ###"), ("7", "### ..# .#. .#. #.."),
  ("8", "### #.# ### #.# ###"), ("m", "### ### ### ### ###"),
]

// A line is sampled in this many rows, and twice as finely across.
const rows_a_line = 14

type Column = List<Bool>

// Reads the one line that's in a box of this size. It needs about 35 real pixels to a meter.
pub fn read_line(shown: Picture, center: Vector, size: Vector, font: Font) -> Text {
  camera = shown.camera()
  corner = center + xy(-size.x, size.y) / 2.0
  step = size.y / F64(rows_a_line)
  threshold = shown.color_at(corner).g * 55 / 100
  var line = "", letter = List<Column>(), gap = 0
  for across in 0..(2.0 * size.x / step).to_int_clamped() {
    column = List.filled_by(rows_a_line, row => {
      point = corner + xy(F64(across) / 2.0, -F64(row)) * step
      shown.color_of_pixel(camera.to_pixels(point)).g < threshold
    })

    if column.has(true) {
      if gap > rows_a_line / 2 and not line.is_empty() { line.add(" ") }
      letter.push(column)
      gap = 0
    } else {
      if not letter.is_empty() { line.add(name_of(letter, font)) }
      letter.clear()
      gap += 1
    }
  }

  line
}

fn name_of(letter: [Column], font: Font) -> Text {
  if letter.all(column => not column[..rows_a_line / 2].has(true)) { return "." }
  cells = ink_by_cell(letter)
  (name, shape) = font.min_by(((_, other)) => mismatch(cells, other)) else panic("no shapes")
  if mismatch(cells, shape) < 3.0 { name } else { "?" }
}

fn mismatch(cells: [F64], shape: Str) -> F64 {
  var total = 0.0
  for at, cell in shape.replace(" ", "").bytes {
    total += (cells[at] - if cell == '#' { 1.0 } else { 0.0 }).powi(2)
  }

  total
}

// The share of each of a letter's fifteen cells that has ink in it.
fn ink_by_cell(letter: [Column]) -> List<F64> {
  rows = List.filled_by(rows_a_line, row => row).filter(row => letter.any(column => column[row]))
  var ink = List.filled(15, 0.0)
  for down in 0..50 {
    for across in 0..30 {
      is_inked = letter[across * letter.size / 30][rows[down * rows.size / 50]]
      if is_inked { ink[down / 10 * 3 + across / 10] += 0.01 }
    }
  }

  ink
}
