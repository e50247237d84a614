// Draws the effects, and the ring that fills while the car settles.
import math { pi, tau }
import ../effects { Effect, lifetime }
import ../rules/game { Game, settling_ticks }
import ../rules/vector { Vector, xy }
import ./brush { Brush, ink, scatter, white }
import ./camera { Camera }

const confetti_colors = ["#ffd23f", "#ff6fa5", "#7fe0ff", "#8fe388", "#ffffff"]

pub fn draw(brush: Brush, camera: Camera, game: Game, effects: [Effect]) {
  for effect in effects {
    brush.faded((lifetime(effect.kind) - effect.age) * 3.0, () => match effect.kind {
      :change(meters) => draw_change(brush, effect, meters)
      :rubble =>
        draw_burst(brush, effect, ["#3a3f55", "#8f96ad", "#7fe0ff"], count: 30, speed: 10.0)
      :sparkle => draw_burst(brush, effect, ["#ffd23f", white], count: 18, speed: 6.5)
      :confetti => draw_burst(brush, effect, confetti_colors, count: 110, speed: 13.0)
      :dust | :shake => draw_dust(brush, effect)
      :remark(words) => draw_remark(brush, camera, game.car.position, words)
    })
  }

  draw_settling(brush, game)
}

// How far a hard landing has jolted the picture.
pub fn jolt(effects: [Effect]) -> Vector {
  shake = effects.last_where(effect => effect.kind == :shake) else return Vector {}
  xy(0.0, 0.6 * (lifetime(:shake) - shake.age) * (shake.age * 60.0).sin())
}

fn draw_settling(brush: Brush, game: Game) {
  if game.spot is none or game.is_parked { return }
  center = game.car.position + xy(0.0, 2.1)
  brush.disc("#171a2ec0", center, 0.68)
  brush.arc(
    "#ffd23f",
    center,
    0.42,
    0.22,
    from: pi / 2.0,
    share: F64(game.rested_ticks) / F64(settling_ticks),
  )
}

fn draw_change(brush: Brush, effect: Effect, meters: F64) {
  center = effect.at + xy(0.0, 0.7 + 0.3 * effect.age)
  (sign, color) = if meters > 0.0 { ("+", "#8fe388") } else { ("−", "#ff8080") }
  brush.box(ink, center.x - 1.35, center.y - 0.42, 2.7, 0.9, radius: 0.45)
  brush.text(color, "{sign}{meters.abs().to_fixed(1)} m", center, 0.6, room: 2.4)
}

fn draw_burst(brush: Brush, effect: Effect, colors: [Str], count: Int, speed: F64) {
  // Air slows the pieces, so they spread quickly and then drift down.
  spread = (1.0 - (-2.5 * effect.age).exp()) / 2.5
  for piece in 0..count {
    seed = F64(piece)
    velocity =
      xy(speed * (0.35 + scatter(seed)), 0.0).rotated(pi * (0.08 + 0.84 * scatter(seed + 0.5)))
    center = effect.at + velocity * spread - xy(0.0, 0.7 * effect.age * effect.age)
    brush.at(center, seed + effect.age * tau, () => {
      brush.box(colors[piece % colors.size], -0.14, -0.09, 0.28, 0.18)
    })
  }
}

fn draw_dust(brush: Brush, effect: Effect) {
  for side in [-1.0, 1.0] {
    for puff in [0.0, 0.5] {
      center = effect.at + xy(side * (1.2 + puff + 1.5 * effect.age), -0.7 + 0.4 * effect.age)
      brush.disc("#ffffff80", center, 0.3 - 0.2 * puff + 0.15 * effect.age)
    }
  }
}

fn draw_remark(brush: Brush, camera: Camera, car: Vector, words: Str) {
  half = 0.16 * F64(words.size) + 0.45
  x = min(max(car.x - 0.6, camera.left + half + 0.2), camera.right - half - 0.2)
  y = car.y + 1.85
  brush.polygon(white, [
    xy(car.x - 0.7, y + 0.1),
    xy(car.x - 0.1, y + 0.1),
    xy(car.x - 0.2, y - 0.45),
  ])
  brush.box(white, x - half, y, 2.0 * half, 1.05, radius: 0.5)
  brush.text(ink, words, xy(x, y + 0.5), 0.55, room: 2.0 * half - 0.5)
}
