// The plan, drawn over the street: dashed jets as they would be, and a line at the roof's height.
import ../rules/game { Game }
import ../rules/network { Network }
import ../rules/vector { xy }
import ./brush { Brush, ink, white }
import ./camera { Camera }
import ./figures { Figure }
import ./pipes
import ./scene
import ./signs

const pencil = "#ffd23f"

pub fn draw(
  brush: Brush,
  camera: Camera,
  game: Game,
  sketch: Network,
  changes: Set<Int>,
  time: F64,
) {
  roof = game.street.garage
  brush.dashed(0.4, 0.35, 0.0, () => {
    brush.line(white, 0.08, [xy(camera.left, roof.top), xy(roof.left, roof.top)])
  })

  placed = figures.lay_out(camera, game, sketch)
  for figure in placed { draw_planned_jet(brush, figure) }

  // The markers still say what's really so. A planned change only gets a ring around its marker.
  for pipe in changes {
    center = pipes.marker_center(game.street, pipe)
    brush.box("#ffd23f22", center.x - 1.75, center.y - 0.9, 3.5, 2.7, radius: 0.45)
    brush.dashed(0.35, 0.3, 0.0, () => brush.stroke(pencil, 0.14))
  }

  scene.draw_car_and_duck(brush, game, time)
  for figure in placed { draw_figure(brush, figure) }
  draw_ruler(brush, camera)
  signs.draw_more(brush, camera, camera.ruler_edge(), game.street.width)
}

// A stem joins the jet's top to its figure, which may have had to move away.
fn draw_planned_jet(brush: Brush, figure: Figure) {
  jet = figure.jet
  brush.box("#ffd23f28", jet.x - 0.7, jet.base, 1.4, jet.top - jet.base, radius: 0.2)
  brush.dashed(0.35, 0.3, 0.0, () => brush.stroke(pencil, 0.12))

  // A stem would strike out the marker, if the figure is under that.
  if figure.area.bottom < jet.base { return }
  brush.line(pencil, figure.text_size() * 0.2, [
    xy(jet.x, jet.top),
    xy(jet.x, figure.area.center().y),
  ])
}

fn draw_figure(brush: Brush, figure: Figure) {
  (area, size) = (figure.area, figure.area.size())
  brush.box(pencil, area.left, area.bottom, size.x, size.y, radius: size.y * 0.3)
  brush.text(ink, figure.words(), area.center(), figure.text_size(), room: size.x * 0.88)
}

// The scale of heights has a strip of its own, and the street scrolls behind it.
fn draw_ruler(brush: Brush, camera: Camera) {
  (width, text_size) = (camera.ruler_width, 12.0 / camera.scale)
  left = camera.ruler_edge() - width
  brush.box(ink, left, camera.bottom, width, camera.top - camera.bottom)
  for meter in 5..=(camera.top - text_size / 2.0).to_int_clamped() by 5 {
    brush.text(white, "{meter} m", xy(left + width / 2.0, F64(meter)), text_size, room: width * 0.9)
  }
}

// Blue paper that goes over the town, and behind everything that matters.
pub fn draw_grid(brush: Brush, camera: Camera) {
  brush.wash(camera, 0.0, camera.top + 1.0, "#0d2f6bd0", "#0d2f6bf0")
  for meter in 1..camera.top.to_int_clamped() + 1 {
    y = F64(meter)
    brush.line(if meter % 5 == 0 { "#ffffff40" } else { "#ffffff18" }, 0.04, [
      xy(camera.left, y),
      xy(camera.right, y),
    ])
  }
}
