// The water above the road. A jet's column is drawn from the same streams that push the car, so it
// ends at the car wherever one of them hits.
import browser
import math { tau }
import ../rules/vector { Vector, xy }
import ../rules/water { Hit, Jet, stream_offsets, stream_width }
import ./brush { Brush, scatter, white }

const deep = "#2ab4f0"
const pale = "#b8efff"

// A stream that hits nothing ends this far under its jet's top, and foam makes up the rest.
const foam_depth = 0.3

spec fn is_stream_end(end: Vector, x: F64, jet: Jet, hits: [Hit]) -> Bool {
  if every hit in hits { hit.jet.pipe != jet.pipe or hit.point.x != x } {
    identical(end, xy(x, jet.top - foam_depth))
  } else {
    any hit in hits {
      hit.jet.pipe == jet.pipe and hit.point.x == x and identical(hit.point, end)
    }
  }
}

pub fn draw(brush: Brush, jet: Jet, all_hits: [Hit], time: F64) {
  // Each stream is drawn in its own place, up to the car if it hits, and otherwise to the top of
  // its jet.
  claim draw_column called
  claim before draw_column(_, _, ends) {
    ends.size == stream_offsets.size and every stream, end in ends {
      is_stream_end(end, jet.x + stream_offsets[stream], jet, all_hits)
    }
  }

  hits = all_hits.filter(hit => hit.jet.pipe == jet.pipe)
  tops = stream_offsets.map(offset => stream_top(jet, offset, hits))
  draw_column(brush, jet, tops)
  for at, top in tops { draw_stream(brush, jet, top, F64(at), time) }

  if hits.size < stream_offsets.size - 1 {
    draw_crown(brush, xy(jet.x, jet.top), time)
    draw_spray(brush, xy(jet.x, jet.top - 0.3), jet.base, 1.5, time)
  }

  if not hits.is_empty() {
    splash = hits[hits.size / 2].point
    draw_crown(brush, splash + xy(0.0, 0.25), time)
    draw_spray(brush, splash - xy(0.0, 0.2), jet.base, 3.4, time)
  }

  draw_foam(brush, jet, time)
}

fn stream_top(jet: Jet, offset: F64, hits: [Hit]) -> Vector {
  x = jet.x + offset
  hits.first_where(hit => hit.point.x == x)?.point else xy(x, jet.top - foam_depth)
}

fn draw_column(brush: Brush, jet: Jet, tops: [Vector]) {
  var shape: List<Vector> = [xy(jet.x - 0.3, jet.base - 0.4), xy(jet.x - 0.5, jet.base)]
  for top in tops {
    shape.push(top - xy(stream_width / 2.0, 0.0))
    shape.push(top + xy(stream_width / 2.0, 0.0))
  }

  shape.extend([xy(jet.x + 0.5, jet.base), xy(jet.x + 0.3, jet.base - 0.4)])
  brush.polygon(deep, shape)
  brush.stroke(pale, 0.08)
}

fn draw_stream(brush: Brush, jet: Jet, top: Vector, number: F64, time: F64) {
  seed = jet.x + number
  speed = 6.0 + 3.0 * scatter(seed)
  brush.dashed(0.7 + scatter(seed + 0.2) * 1.6, 1.1, -time * speed + seed, () => {
    brush.line(if number == 2.0 { white } else { pale }, 0.11, [xy(top.x, jet.base), top])
  })
}

// A head of foam, which boils just under `peak`.
fn draw_crown(brush: Brush, peak: Vector, time: F64) {
  for layer in [pale, white] {
    for ball in -2..=2 {
      across = F64(ball)
      radius = 0.37 - 0.05 * across.abs() + 0.05 * (time * 13.0 + across * 2.1 + peak.x).sin()
      center = peak + xy(across * 0.3, -0.4 - 0.07 * across * across)
      brush.disc(layer, center, if layer == white { radius - 0.08 } else { radius })
    }
  }
}

// Drops that fly off to both sides. Each follows from the time alone, so there's nothing to store.
fn draw_spray(brush: Brush, from: Vector, floor: F64, spread: F64, time: F64) {
  brush.pen.begin_path()
  for drop in 0..44 {
    seed = F64(drop)
    age = (time * 0.9 + scatter(seed + 0.7)).floor_mod(1.0)
    side = if drop % 2 == 0 { 1.0 } else { -1.0 }
    out = side * (0.5 + spread * (0.25 + 0.75 * scatter(seed)) * age.sqrt())
    center = from + xy(out, age * 1.4 * scatter(seed + 0.3) - 4.6 * age * age)
    if center.y < floor { continue }
    radius = 0.13 * (1.0 - age * 0.8)
    brush.pen.move_to(center.x + radius, center.y)
    brush.pen.arc(center.x, center.y, radius, 0, tau)
  }

  brush.fill("#e6f9ffdd")
}

fn draw_foam(brush: Brush, jet: Jet, time: F64) {
  brush.oval("#7fe0ff88", xy(jet.x, jet.base), 2.0 + 0.1 * (time * 3.0).sin(), 0.1)
  for side in [-1.0, 1.0] {
    radius = 0.2 + 0.05 * (time * 11.0 + side + jet.x).sin()
    brush.disc(white, xy(jet.x + side * 0.55, jet.base + 0.18), radius)
  }
}
