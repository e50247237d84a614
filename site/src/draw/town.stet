// The sky and the houses behind a street. None of this is solid, so it's all drawn in a haze.
import browser
import ../rules/street { Hour, Street }
import ../rules/vector { xy }
import ./brush { Brush, scatter }
import ./camera { Camera }

data Light {
  zenith: Str,
  horizon: Str,
  sun: Str,
  cloud: Str,
  skyline: Str,
  haze: Str,
  lit_share: F64,
}

table light_at(hour: Hour) -> Light {
  :morning => Light { zenith: "#62b6f5", horizon: "#ffe9e0", sun: "#fff6d6", cloud: "#ffffffb0", skyline: "#bcc8ea", haze: "#f3d9c866", lit_share: 0.0 }
  :noon    => Light { zenith: "#3f9be0", horizon: "#cdeef7", sun: "#fffbe6", cloud: "#ffffffd0", skyline: "#a3c6e0", haze: "#d5e6ee59", lit_share: 0.0 }
  :evening => Light { zenith: "#4b3f8f", horizon: "#ffa66b", sun: "#ffe2a1", cloud: "#ffc4b066", skyline: "#9a6490", haze: "#8a4a7c8c", lit_share: 0.3 }
  :night   => Light { zenith: "#0a1030", horizon: "#3a3f85", sun: "#f3f1dc", cloud: "#8f9bdc26", skyline: "#232a5c", haze: "#171c48c4", lit_share: 0.45 }
}

const wall_colors = ["#e59a7c", "#ecc77e", "#9dbf9a", "#d890a0", "#b7a0cf", "#e3b08a"]
const house_width = 5.4
const story = 2.3

// The houses are drawn small, so that they look too far away to land on.
const house_scale = 0.68

pub fn draw(brush: Brush, camera: Camera, street: Street, time: F64) {
  light = light_at(street.hour)
  brush.wash(camera, -1.0, camera.top + 1.0, light.horizon, light.zenith)
  if street.hour == :night { draw_stars(brush, camera, time) }
  draw_sun(brush, camera, street, light)
  draw_clouds(brush, camera, light, time)
  draw_skyline(brush, camera, light)
  for number in columns(camera, house_width * house_scale) {
    brush.at(xy(F64(number) * house_width * house_scale, 0.0), 0.0, () => {
      brush.pen.scale(house_scale, house_scale)
      draw_house(brush, F64(number) + street.width, light)
    })
  }
}

// The numbers of the columns of this width that are in view.
pub fn columns(camera: Camera, width: F64) -> List<Int> {
  first = (camera.left / width).floor().to_int_clamped()
  last = (camera.right / width).floor().to_int_clamped()
  List.filled_by(last - first + 1, at => first + at)
}

fn draw_stars(brush: Brush, camera: Camera, time: F64) {
  for number in columns(camera, 0.8) {
    seed = F64(number)
    twinkle = 0.05 + 0.02 * (time * 2.0 + seed).sin()
    brush.disc("#ffffffb0", xy(seed * 0.8, 8.0 + scatter(seed) * (camera.top - 8.0)), twinkle)
  }
}

fn draw_sun(brush: Brush, camera: Camera, street: Street, light: Light) {
  center = xy(
    street.width * 0.62,
    if street.hour == :evening { 11.5 } else { max(camera.top - 4.5, 10.5) },
  )
  brush.faded(0.16, () => {
    brush.disc(light.sun, center, 3.0)
    brush.disc(light.sun, center, 2.1)
  })

  brush.disc(light.sun, center, 1.3)
}

fn draw_clouds(brush: Brush, camera: Camera, light: Light, time: F64) {
  for number in 0..7 {
    seed = F64(number)
    x = (seed * 13.0 + time * (0.12 + 0.15 * scatter(seed))).floor_mod(91.0) - 20.0
    y = 9.5 + scatter(seed + 0.5) * max(camera.top - 11.5, 1.0)
    brush.pen.begin_path()
    brush.pen.round_rect(x, y, 5.4, 0.9, 0.45)
    brush.pen.round_rect(x + 0.8, y, 2.4, 1.8, 0.9)
    brush.pen.round_rect(x + 2.5, y, 2.0, 1.4, 0.7)
    brush.fill(light.cloud)
  }
}

fn draw_skyline(brush: Brush, camera: Camera, light: Light) {
  for number in columns(camera, 2.6) {
    x = F64(number) * 2.6
    height = 4.6 + 4.4 * scatter(x).powi(2)
    brush.box(light.skyline, x, 0.0, 2.65, height)
    if scatter(x + 1.0) > 0.75 {
      brush.polygon(light.skyline, [
        xy(x + 0.5, height - 0.1),
        xy(x + 1.3, height + 2.2),
        xy(x + 2.1, height - 0.1),
      ])
    }
  }
}

fn draw_house(brush: Brush, seed: F64, light: Light) {
  floors = if scatter(seed) > 0.6 { 3 } else { 2 }
  height = F64(floors) * story + 0.3
  color = wall_colors[seed.to_int_clamped().floor_mod(wall_colors.size)]
  shape = [
    xy(0.0, 0.0), xy(house_width, 0.0), xy(house_width, height),
    xy(house_width - 0.8, height + 1.2),
    xy(1.9, height + 1.2), xy(1.9, height + 1.9), xy(1.3, height + 1.9),
    xy(1.3, height + 1.2), xy(0.8, height + 1.2), xy(0.0, height),
  ]
  brush.polygon("#7c6a86", shape)
  brush.box(color, 0.0, 0.0, house_width, height)
  brush.box("#ffffff70", 0.0, height - 0.2, house_width, 0.2)
  brush.box("#6f5670", 2.2, 0.0, 1.0, 1.9, radius: 0.12)
  brush.polygon(light.haze, shape)

  for window in 0..floors * 3 {
    if window == 1 { continue }
    is_lit = scatter(seed + F64(window) * 0.37) < light.lit_share
    (left, sill) = (0.6 + F64(window % 3) * 1.65, 0.8 + F64(window / 3) * story)
    brush.box(if is_lit { "#ffd98acc" } else { "#4b55804d" }, left, sill, 0.9, 1.15, radius: 0.1)
    brush.box("#ffffff38", left - 0.1, sill - 0.12, 1.1, 0.12)
  }
}
