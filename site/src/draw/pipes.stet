// The cutaway: pipes, the pump, and the fitting and marker at the end of each pipe.
import ../rules/marker { Marker, Status, markers }
import ../rules/network { Network, is_cut_off }
import ../rules/street { Street }
import ../rules/vector { Vector, xy }
import ./area { Area, around }
import ./brush { Brush, ink, white }

const casing = "#aab3c7"
const wet = "#1f9fe0"
const dry = "#2c2838"
const riser_bore = 0.26

pub table color_of(status: Status) -> Literal {
  :open       => "#7fe0ff"
  :blocked    => "#ffa53d"
  :cracked    => "#d9cfc0"
  :valve_open => "#8fe388"
  :valve_shut => "#ff8080"
}

// A pipe, or the riser at its end, as it's drawn. `flow` is how many leaks it feeds.
data Stretch { pipe: Int, path: List<Vector>, bore: F64, is_wet: Bool, flow: Int }

spec fn Stretch.is_true(self, network: Network) -> Bool {
  0 <= @pipe < network.pipes.size
    and if is_cut_off(network, @pipe) { not @is_wet and @flow == 0 } else { @is_wet }
}

pub fn draw(brush: Brush, street: Street, network: Network, time: F64) {
  proved require street.owns(network)

  // Every hole, crack and valve gets a marker, and every marker is true.
  claim every pipe, fitting in network.fittings {
    if fitting != :joint {
      any draw_marker(_, marker) returned _ { marker.pipe == pipe }
    }
  }

  claim before draw_marker(_, marker) { marker.is_true(street, network) }

  // Pipes and risers are drawn full unless they're cut off, and then they're empty and still.
  claim before draw_bore(_, stretch, _) { stretch.is_true(network) }
  claim every pipe in 0..network.pipes.size {
    any draw_bore(_, stretch, _) returned _ { stretch.pipe == pipe }
  }

  shown = markers(street, network)
  var stretches = List.filled_by(street.pipes.size, pipe => stretch_of(street, network, pipe))
  for marker in shown {
    // Each riser that's added is as true as the pipes before it.
    invariant every stretch in stretches { stretch.is_true(network) }

    if marker.status is :valve_open | :valve_shut {
      brush.line(casing, 0.12, rise_of(street, marker.pipe))
    } else {
      stretches.push(riser_of(street, marker))
    }
  }

  for stretch in stretches { brush.line(casing, stretch.bore + 0.22, stretch.path) }
  for _, stretch in reverse stretches { draw_bore(brush, stretch, time) }
  draw_pump(brush, xy(street.pump_x, -street.pipes[0].depth), network.flow(0), time)
  for marker in shown {
    brush.at(street.mouth(marker.pipe), 0.0, () => draw_fitting(brush, marker.status))
    brush.at(end_of(street, marker.pipe), 0.0, () => draw_gate(brush, marker.status))
    brush.at(marker_center(street, marker.pipe), 0.0, () => draw_marker(brush, marker))
  }
}

pub fn marker_center(street: Street, pipe: Int) -> Vector { street.mouth(pipe) - xy(0.0, 1.35) }

pub fn marker_area(street: Street, pipe: Int) -> Area {
  around(marker_center(street, pipe), xy(3.2, 1.4))
}

pub fn end_of(street: Street, pipe: Int) -> Vector {
  xy(street.pipes[pipe].x, -street.pipes[pipe].depth)
}

pub fn path_of(street: Street, pipe: Int) -> List<Vector> {
  end = end_of(street, pipe)
  start = if pipe == 0 { xy(street.pump_x, end.y) } else { end_of(street, street.pipes[pipe].from) }
  [start, xy(start.x, end.y), end]
}

fn stretch_of(street: Street, network: Network, pipe: Int) -> Stretch {
  claim result.pipe == pipe and result.is_true(network)

  loss = street.pipes[pipe].loss
  Stretch {
    pipe,
    path: path_of(street, pipe),
    bore: if pipe == 0 { 0.6 } else if loss >= 100 { 0.17 } else { 0.4 },
    is_wet: network.is_supplied(pipe),
    flow: network.flow(pipe),
  }
}

// The way up from a pipe to the road, which is a valve's spindle or a hole's own small pipe.
fn rise_of(street: Street, pipe: Int) -> List<Vector> {
  [end_of(street, pipe), street.mouth(pipe) - xy(0.0, 0.45)]
}

fn riser_of(street: Street, marker: Marker) -> Stretch {
  path = rise_of(street, marker.pipe)
  Stretch {
    pipe: marker.pipe,
    path,
    bore: riser_bore,
    is_wet: marker.is_supplied,
    flow: Int(marker.height > 0),
  }
}

// Bubbles run along a pipe faster the more leaks it feeds.
fn draw_bore(brush: Brush, stretch: Stretch, time: F64) {
  claim Brush.line(color: if stretch.is_wet { wet } else { dry }) called
  claim before Brush.line(_, color, _, _) { stretch.is_wet or stretch.flow != 0 or color == dry }

  brush.line(if stretch.is_wet { wet } else { dry }, stretch.bore, stretch.path)
  if stretch.flow == 0 { return }
  brush.dashed(0.25, 0.75, -time * (0.8 + 0.7 * F64(stretch.flow)), () => {
    brush.line("#d6f6ff", stretch.bore * 0.3, stretch.path)
  })
}

fn draw_pump(brush: Brush, center: Vector, flow: Int, time: F64) {
  brush.box("#3c6e8f", center.x - 1.2, center.y - 1.2, 2.4, 2.4, radius: 0.5)
  brush.stroke(casing, 0.12)
  brush.disc(wet, center + xy(0.0, 0.27), 0.68)
  for blade in 0..3 {
    brush.at(center + xy(0.0, 0.27), time * F64(flow) * 1.5 + F64(blade) * 1.047, () => {
      brush.oval("#d6f6ff", xy(0.0, 0.0), 0.56, 0.11)
    })
  }

  brush.text(white, "SUPPLY", center - xy(0.0, 0.8), 0.44, room: 2.0)
}

// What shows at the surface.
fn draw_fitting(brush: Brush, status: Status) {
  match status {
    :open => {
      brush.polygon("#12101c", [xy(-0.75, 0.0), xy(0.75, 0.0), xy(0.3, -0.5), xy(-0.3, -0.5)])
      for side in [-1.0, 1.0] {
        brush.polygon("#5c637e", [xy(side * 0.6, 0.0), xy(side * 0.7, 0.28), xy(side * 1.25, 0.0)])
      }
    }
    :blocked => {
      brush.polygon("#c9791f", [xy(-0.65, 0.0), xy(0.65, 0.0), xy(0.35, -0.55), xy(-0.35, -0.55)])
      brush.box(color_of(status), -0.85, -0.1, 1.7, 0.24, radius: 0.1)
      brush.stroke(ink, 0.06)
    }
    :cracked => {
      zigzag =
        List.filled_by(9, at => xy(F64(at - 4) * 0.33, if at % 2 == 0 { -0.02 } else { -0.36 }))
      brush.line("#ffe9b8", 0.1, zigzag)
    }
    :valve_open | :valve_shut => {
      brush.box(color_of(status), -1.1, -0.2, 2.2, 0.32, radius: 0.1)
      brush.stroke(ink, 0.06)
    }
  }
}

// A valve's gate lies along its pipe when it's open, and across it when it's shut.
fn draw_gate(brush: Brush, status: Status) {
  if status is not :valve_open | :valve_shut { return }
  brush.disc(ink, xy(0.0, 0.0), 0.6)
  brush.stroke(color_of(status), 0.14)
  tip = if status == :valve_open { xy(0.42, 0.0) } else { xy(0.0, 0.42) }
  brush.line(color_of(status), 0.22, [tip, -tip])
}

fn draw_marker(brush: Brush, marker: Marker) {
  claim Brush.box(color: color_of(marker.status)) called

  // A hole's marker spells out which it is, and nothing else is written on it but its reading.
  claim if marker.status == :open { writes_only(marker, "{marker.label} OPEN") }
  claim if marker.status == :blocked { writes_only(marker, "{marker.label} BLOCKED") }
  claim if marker.status is :open | :blocked and marker.reading() is some(reading) {
    Brush.text(words: reading) called
  }

  claim if marker.status == :valve_open { Brush.text(words: "OPEN") called }
  claim if marker.status == :valve_shut { Brush.text(words: "SHUT") called }

  (heading, reading) = match marker.status.word.upper_ascii().cut(' ') {
    (kind, some(state)) => ("{kind} {marker.label}", some("{state}"))
    (state, none) => ("{marker.label} {state}", marker.reading())
  }

  height = if reading is none { 0.85 } else { 1.4 }
  brush.box(color_of(marker.status), -1.6, 0.7 - height, 3.2, height, radius: 0.3)
  brush.stroke(ink, 0.08)
  brush.text(ink, heading, xy(0.0, 0.25), 0.52, room: 2.9)
  if reading is some(words) { brush.text(ink, words, xy(0.0, -0.33), 0.52) }
}

spec fn writes_only(marker: Marker, heading: Str) -> Bool {
  Brush.text(words: heading) called
    and every Brush.text(_, _, words, _, _, _) returned _ {
      words == heading or marker.reading() == words
    }
}
