// Reads dark writing off the canvas, from left to right, by the shapes of its letters.
import test_tabs { BrowserTab, css }
import ./draw/camera { Camera }
import ./rules/vector { Vector, xy }

// Each shape has five rows of three cells, from the top.
const capitals = [
  ("A", ".#. .#. #.# ### #.#"), ("B", "### #.# ### #.# ###"), ("C", ".## #.. #.. #.. .##"),
  ("D", "##. #.# #.# #.# ##."), ("E", "### #.. ### #.. ###"), ("K", "#.# ##. ##. ##. #.#"),
  ("L", "#.. #.. #.. #.. ###"), ("N", "#.# ### ### ### #.#"), ("O", ".#. #.# #.# #.# .#."),
  ("P", "### #.# ### #.. #.."),
]

// The canvas is sampled this finely, in meters. A wider gap than `space` is one between words.
const step = xy(0.0125, 0.04)
const space = 0.13

type Column = List<Bool>

// Reads the one line of capitals that's in a box of this size.
pub fn read_line(tab: BrowserTab, camera: Camera, center: Vector, size: Vector) -> Text {
  var line = "", letter = List<Column>(), gap = 0.0
  for across in 0..(size.x / step.x).to_int_clamped() {
    column = List.filled_by((size.y / step.y).to_int_clamped(), down => {
      offset = xy(F64(across) * step.x - size.x / 2.0, size.y / 2.0 - F64(down) * step.y)
      pixel = camera.to_pixels(center + offset)
      tab.color_at(css("canvas"), pixel.x, pixel.y).g < 95
    })

    if column.has(true) {
      if gap > space and not line.is_empty() { line.add(" ") }
      letter.push(column)
      gap = 0.0
    } else {
      if not letter.is_empty() { line.add(name_of(letter)) }
      letter.clear()
      gap += step.x
    }
  }

  line
}

fn name_of(letter: [Column]) -> Text {
  cells = ink_by_cell(letter)
  (name, shape) = capitals.min_by(((_, other)) => mismatch(cells, other)) else panic("no shapes")
  if mismatch(cells, shape) < 3.0 { name } else { "?" }
}

fn mismatch(cells: [F64], shape: Str) -> F64 {
  var total = 0.0
  for at, cell in shape.replace(" ", "").bytes {
    total += (cells[at] - if cell == '#' { 1.0 } else { 0.0 }).powi(2)
  }

  total
}

// The share of each of a letter's fifteen cells that has ink in it.
fn ink_by_cell(letter: [Column]) -> List<F64> {
  rows = List.filled_by(letter[0].size, row => row).filter(row => letter.any(column => column[row]))
  var ink = List.filled(15, 0.0)
  for down in 0..50 {
    for across in 0..30 {
      is_inked = letter[across * letter.size / 30][rows[down * rows.size / 50]]
      if is_inked { ink[down / 10 * 3 + across / 10] += 0.01 }
    }
  }

  ink
}
