// The things that the car can stand on. Each is outlined, and fills the block that the rules use.
import browser
import ../rules/ground { Block }
import ../rules/street { Look, StreetObstacle, Street }
import ../rules/vector { Vector, xy }
import ./brush { Brush, ink, scatter, white }
import ./camera { Camera }
import ./town

const parking_blue = "#2563d9"
const asphalt = "#3a3f55"

pub fn draw(brush: Brush, camera: Camera, street: Street) {
  draw_end_wall(brush, camera, camera.left - 1.0, 0.0)
  draw_end_wall(brush, camera, street.width, camera.right + 1.0)
  draw_garage(brush, street.garage)
  for obstacle in street.obstacles { draw_obstacle(brush, obstacle) }
  draw_soil(brush, camera)
}

fn draw_soil(brush: Brush, camera: Camera) {
  brush.wash(camera, camera.bottom - 1.0, 0.0, "#251c2b", "#54392f")
  for number in town.columns(camera, 0.7) {
    seed = F64(number)
    size = 0.08 + 0.2 * scatter(seed + 0.3).powi(2)
    center = xy(seed * 0.7, -0.8 + scatter(seed) * (camera.bottom + 0.8))
    brush.oval("#ffffff12", center, size * 1.5, size)
  }

  width = camera.right - camera.left + 2.0
  brush.box(asphalt, camera.left - 1.0, -0.42, width, 0.42)
  brush.box("#8f96ad", camera.left - 1.0, -0.09, width, 0.09)
}

// A wide screen sees past the ends of the street, where there are walls too tall to fly over.
fn draw_end_wall(brush: Brush, camera: Camera, left: F64, right: F64) {
  if right <= left { return }
  brush.box("#3d3552", left, 0.0, right - left, camera.top + 1.0)
  for row in 0..(camera.top / 2.3).to_int_clamped() + 1 {
    brush.box("#ffffff12", left, 2.2 + F64(row) * 2.3, right - left, 0.14)
  }
}

fn slab(brush: Brush, color: Str, block: Block, bottom: F64 = 0.0, radius: F64 = 0.08) {
  brush.box(color, block.left, bottom, block.right - block.left, block.top - bottom, radius: radius)
  brush.stroke(ink, 0.1)
}

fn draw_garage(brush: Brush, block: Block) {
  width = block.right - block.left
  middle = block.left + width / 2.0
  draw_parking_sign(brush, block)
  slab(brush, "#e9e2d4", block)

  decks = (block.top / 2.4).round().to_int_clamped(1, 20)
  deck_height = (block.top - 0.5) / F64(decks)
  for deck in 0..decks {
    draw_deck(brush, block, F64(deck) * deck_height, deck_height)
  }

  brush.box(asphalt, block.left, block.top - 0.45, width, 0.45)
  brush.box("#ffd23f", middle - 3.0, block.top - 0.2, 6.0, 0.2)
  for x in [middle - 3.2, middle + 3.2] {
    brush.polygon("#ff7a33", [
      xy(x - 0.22, block.top),
      xy(x + 0.22, block.top),
      xy(x, block.top + 0.65),
    ])
  }
}

// Every deck is full, which is why the only space left is on the roof.
fn draw_deck(brush: Brush, block: Block, floor: F64, height: F64) {
  colors = ["#5fa8d3", "#f2c14e", "#8fbf7f", "#b892d6", "#f0f0f0"]
  bay_width = (block.right - block.left - 0.4) / 2.0
  for side in 0..2 {
    x = block.left + 0.4 + F64(side) * bay_width
    y = floor + 0.6
    brush.box("#3f4663", x, y, bay_width - 0.4, height - 0.8, radius: 0.12)
    color = colors[(scatter(x + floor) * 5.0).to_int_clamped(0, 4)]
    center = x + bay_width / 2.0 - 0.2
    brush.box(color, center - 0.75, y + 0.15, 1.5, 1.0, radius: 0.4)
    brush.box(color, center - 1.25, y + 0.15, 2.5, 0.55, radius: 0.2)
    brush.box("#3f4663", center - 0.52, y + 0.7, 1.04, 0.3, radius: 0.14)
    for axle in [-0.7, 0.7] { brush.disc(ink, xy(center + axle, y + 0.22), 0.24) }
  }
}

fn draw_parking_sign(brush: Brush, block: Block) {
  x = block.right - 1.0
  brush.line("#8f96ad", 0.13, [xy(x, block.top), xy(x, block.top + 2.2)])
  brush.box(parking_blue, x - 0.7, block.top + 1.9, 1.4, 1.4, radius: 0.25)
  brush.stroke(white, 0.1)
  brush.text(white, "P", xy(x, block.top + 2.55), 1.15)
}

// The least width and height at which all of a picture fits.
table least_size(look: Look) -> Vector {
  :terrace => xy(1.0, 1.0)
  :hedge   => xy(1.0, 1.0)
  :van     => xy(4.0, 2.6)
  :kiosk   => xy(3.0, 2.6)
  :shop    => xy(4.0, 2.6)
}

// One that has been built smaller than that is squashed.
fn draw_obstacle(brush: Brush, obstacle: StreetObstacle) {
  (Block { left, right, top }, least) = (obstacle.block, least_size(obstacle.look))
  squash = xy(min((right - left) / least.x, 1.0), min(top / least.y, 1.0))
  block = Block { left: left / squash.x, right: right / squash.x, top: top / squash.y }
  brush.at(Vector {}, 0.0, () => {
    brush.pen.scale(squash.x, squash.y)
    match obstacle.look {
      :terrace => draw_terrace(brush, block)
      :hedge => draw_hedge(brush, block)
      :van => draw_van(brush, block)
      :kiosk => draw_store(brush, block, "#2f8f83", "NEWS")
      :shop => draw_store(brush, block, "#b5523f", "UMBRELLAS")
    }
  })
}

fn draw_terrace(brush: Brush, block: Block) {
  width = block.right - block.left
  slab(brush, "#644535", block)
  for row in 0..(block.top / 0.6).to_int_clamped() {
    y = 0.3 + F64(row) * 0.6
    brush.dashed(0.9, 0.5, F64(row) * 0.7, () => {
      brush.line("#ffffff12", 0.3, [xy(block.left + 0.4, y), xy(block.right - 0.4, y)])
    })
  }

  brush.box(asphalt, block.left, block.top - 0.42, width, 0.42)
  brush.box("#8f96ad", block.left, block.top - 0.09, width, 0.09)
}

fn draw_hedge(brush: Brush, block: Block) {
  slab(brush, "#3f8f4f", block, radius: 0.3)
  for leaf in 0..14 {
    seed = block.left + F64(leaf)
    x = block.left + 0.3 + scatter(seed) * (block.right - block.left - 0.6)
    y = 0.6 + scatter(seed + 0.4) * (block.top - 0.9)
    brush.disc(if leaf % 4 == 0 { "#ffd1e0" } else { "#5cb168" }, xy(x, y), 0.14)
  }

  slab(brush, "#b5704a", Block { ..block, top: 0.45 })
}

fn draw_van(brush: Brush, block: Block) {
  width = block.right - block.left
  slab(brush, "#fdf3e0", block, bottom: 0.35, radius: 0.3)
  brush.box("#f48fb1", block.left + 0.05, 0.45, width - 0.1, 0.85)
  brush.box("#7fb6d6", block.right - 1.1, 1.5, 0.9, 0.9, radius: 0.15)
  brush.text("#c2457a", "ICES", xy(block.left + (width - 1.1) / 2.0, 1.95), 0.9)
  for x in [block.left + 1.0, block.right - 1.0] {
    brush.disc(ink, xy(x, 0.45), 0.45)
    brush.disc("#d7dbe6", xy(x, 0.45), 0.2)
  }
}

fn draw_store(brush: Brush, block: Block, color: Str, name: Str) {
  width = block.right - block.left
  slab(brush, color, block)
  brush.box("#ffe9b8", block.left + 0.4, 0.5, width - 0.8, 1.1, radius: 0.1)
  stripes = (width / 0.55).to_int_clamped(1, 40)
  for stripe in 0..stripes {
    step = width / F64(stripes)
    brush.box(
      if stripe % 2 == 0 { white } else { "#f2b134" },
      block.left + F64(stripe) * step,
      1.5,
      step,
      0.5,
      radius: 0.1,
    )
  }

  brush.text(color, name, xy(block.left + width / 2.0, 0.95), 0.62, room: width - 1.2)
  for row in 0..((block.top - 2.6) / 1.9).to_int_clamped(0, 5) {
    for column in 0..3 {
      x = block.left + width * (F64(column) + 0.5) / 3.0
      brush.box("#ffe9b8", x - 0.45, 2.8 + F64(row) * 1.9, 0.9, 1.2, radius: 0.1)
    }
  }

  brush.box(asphalt, block.left, block.top - 0.25, width, 0.25)
}
