// Where the jets hit the car, and how they push it. A jet is a bundle of thin upright streams, and
// each stream pushes only at the first point of the car that it meets.
import ./car { Car, gravity }
import ./vector { Vector, xy }

// Where a jet's streams are, from its middle.
pub const stream_offsets = [-0.4, -0.2, 0.0, 0.2, 0.4]
pub const stream_width = 0.2

// A stream begins this far down its hole, since a tumbling car's corners dip a little into the
// road.
const mouth_depth = 0.2

// Water rises at its full speed until it's this near the top of its jet.
const slowing_depth = 3.8
const full_speed = 9.0

// Water that rises at this speed just holds the car up, if every stream hits.
const hover_speed = 4.6

// How quickly the push grows as the water gains on the car. Less than this makes the car overshoot
// the top of a jet, where it's too dry to hop.
const firmness = 3.2

// With the sunroof open, most of the water goes in by the rusty floor and straight out at the top.
const share_caught_when_open = 0.15

pub data Jet { pipe: Int, x: F64, base: F64, top: F64 }

// A place where one of a jet's streams meets the car.
pub data Hit { jet: Jet, point: Vector }

// Whether a point is in one of the jet's streams.
pub spec fn is_in_jet(point: Vector, jet: Jet) -> Bool {
  jet.base - mouth_depth <= point.y < jet.top
    and any offset in stream_offsets { identical(point.x, jet.x + offset) }
}

// Whether a point is on an edge of the outline, as far as the edge's corners can tell.
pub spec fn is_on_outline(point: Vector, outline: [Vector]) -> Bool {
  any at in 0..outline.size {
    is_between(point, outline[at], outline[(at + 1) % outline.size])
  }
}

spec fn is_between(point: Vector, a: Vector, b: Vector) -> Bool {
  a.x <= point.x < b.x and min(a.y, b.y) <= point.y <= max(a.y, b.y)
}

// Whether one of the outline's edges faces down, and has a corner on each side of `x`.
spec fn is_overhead(outline: [Vector], x: F64) -> Bool {
  any at in 0..outline.size {
    (a, b) = (outline[at], outline[(at + 1) % outline.size])
    a.x <= x < b.x and min(a.y, b.y) <= max(a.y, b.y)
  }
}

// Where one of a jet's streams meets the outline, if it gets that high.
spec fn stream_hit(outline: [Vector], jet: Jet, offset: F64) -> Hit? {
  point = try underside(outline, jet.x + offset)
  if jet.base - mouth_depth <= point.y < jet.top { Hit { jet, point } } else { none }
}

spec fn hits_of(outline: [Vector], jet: Jet, offsets: [F64]) -> [Hit] {
  offsets.filter_map(offset => stream_hit(outline, jet, offset))
}

// One hit for each stream of each jet that reaches the outline.
pub spec fn all_hits(outline: [Vector], jets: [Jet]) -> [Hit] {
  jets.flat_map(jet => hits_of(outline, jet, stream_offsets))
}

// The point of an outline that water meets when it rises at `x`. An outline goes counterclockwise,
// so the edges that face down are those that run to the right.
fn underside(outline: [Vector], x: F64) -> Vector? {
  claim if result is some(point) { identical(point.x, x) and is_on_outline(point, outline) }
  claim (result is not none) == is_overhead(outline, x)

  for at, a in outline {
    b = outline[(at + 1) % outline.size]
    if not (a.x <= x < b.x) { continue }
    y = a.y + (b.y - a.y) * (x - a.x) / (b.x - a.x)

    // Rounding can put y just past a corner.
    (low, high) = (min(a.y, b.y), max(a.y, b.y))
    if low <= high {
      return xy(x, if y > high { high } else if y >= low { y } else { low })
    }
  }

  none
}

pub fn find_hits(outline: [Vector], jets: [Jet]) -> List<Hit> {
  claim every hit in result {
    is_in_jet(hit.point, hit.jet)
      and is_on_outline(hit.point, outline)
      and any jet in jets { identical(jet, hit.jet) }
  }

  // No stream is left out, and none hits twice.
  claim identical(result, all_hits(outline, jets))

  var hits = List<Hit>()
  for done, jet in jets {
    // The jets so far have all of their hits, and this one's are added a stream at a time.
    invariant identical(hits, all_hits(outline, jets[..done]))

    spec earlier = hits
    for stream, offset in stream_offsets {
      invariant identical(hits, earlier + hits_of(outline, jet, stream_offsets[..stream]))

      point = underside(outline, jet.x + offset) else continue
      if jet.base - mouth_depth <= point.y < jet.top { hits.push(Hit { jet, point }) }
    }
  }

  hits
}

pub fn push(edit car: Car, hits: [Hit], seconds: F64) {
  claim if hits.is_empty() { identical(car, old car) }

  // Water never pulls the car down.
  claim if seconds > 0.0 { not (car.velocity.y < old car.velocity.y) }

  // Each hit pushes once, and all that a push changes is how fast the car is moving and turning.
  claim push_at.calls.size == hits.size
  claim before push_at(_, hit, _) { identical(hits.get(push_at.calls.size), some(hit)) }
  claim identical(car, Car { ..old car, velocity: car.velocity, turn_rate: car.turn_rate })

  for hit in hits { push_at(edit car, hit, seconds / F64(stream_offsets.size)) }
}

fn push_at(edit car: Car, hit: Hit, seconds: F64) {
  lift = lift_of(hit, car)
  arm = hit.point.x - car.position.x
  car.velocity += xy(sideways_push(car, arm), lift) * seconds
  car.turn_rate += twist(car, arm, lift) * seconds
}

// A stream pushes harder the faster it's rising past the car, and never pulls. A leaning car's
// raised end cups the water, which gives it a kick as it leaves.
fn lift_of(hit: Hit, car: Car) -> F64 {
  claim not (result < 0.0)

  depth = hit.jet.top - hit.point.y
  kick = (car.lean * (car.position.x - hit.point.x)).clamp(0.0, 0.7)
  speed = full_speed * min(depth / slowing_depth + kick, 1.0).sqrt()
  caught = if car.is_sunroof_open { speed * share_caught_when_open } else { speed }
  max(0.0, gravity + firmness * (caught - car.velocity.y - hover_speed))
}

// A tilted floor turns water aside, and slides the car downhill. Unless the driver leans, the water
// also holds the car near its middle, as a fountain does a ball.
fn sideways_push(car: Car, arm: F64) -> F64 {
  slide = -46.0 * (2.0 * car.angle).sin()
  hold = 14.0 * arm * (1.0 - car.lean.abs())
  is_leaning_along = car.lean * car.velocity.x > 0.0
  drag = car.velocity.x * (if is_leaning_along { 3.6 } else { 6.0 })
  (slide + hold - drag) * (if car.is_sunroof_open { 0.3 } else { 1.0 })
}

// A stream that's off center tips the car, and so does the driver. The heavy floor rights it.
fn twist(car: Car, arm: F64, lift: F64) -> F64 {
  0.3 * lift * arm - 10.0 * car.lean - 32.0 * car.angle.sin() - 5.5 * car.turn_rate
}
