import random
import ../rules/car { Car, axles }
import ../rules/edits { random_street }
import ../rules/game { with_car }
import ../rules/link { largest_parcel }
import ../rules/marker { marker_of }
import ../rules/plan
import ../rules/streets { streets }
import ../rules/vector { Vector }

// The plan's canvas on a small phone, either way up, on larger ones, and on laptops.
const screens = [
  xy(640.0, 185.0), xy(320.0, 350.0), xy(844.0, 280.0), xy(390.0, 620.0), xy(1366.0, 510.0),
  xy(1920.0, 900.0),
]

// What a player needs of the figures, where each bit of `picks` is a pipe's change.
fn check_figures(game: Game, screen: Vector, picks: Int, may_be_crowded: Bool = false) {
  street = game.street
  changes = Set.of(street.landmarks().filter(pipe => (picks >> pipe) & 1 == 1))
  sketch = plan.sketch(game.network, changes)
  camera = Camera.for_plan(street, screen, game.car.position, 0.0)
  figures = lay_out(camera, game, sketch)
  jets = jets_of(street, sketch)
  expect figures.size == jets.size and jets.all(jet => figures.any(figure => figure.jet == jet))

  kept_clear = game.car.outline().map(corner => around(corner, xy(0.1, 0.1)))
    + axles.map(axle => around(game.car.place(axle), xy(0.8, 0.8)))
    + [around(game.car.position, xy(1.3, 1.3))]
    + street.landmarks().map(pipe => around(street.mouth(pipe) - xy(0.0, 1.35), xy(3.2, 1.4)))
    + jets.map(jet => around(xy(jet.x, jet.top), xy(1.0, 0.1)))

  for figure in figures {
    (jet, area) = (figure.jet, figure.area)
    expect figure.words() == marker_of(street, sketch, jet.pipe)?.reading()
    expect figure.text_size() * camera.scale > 10.9
    expect 0.0 <= area.left and area.right <= street.width and area.top <= camera.top
    expect area.center().x.is_near(jet.x, 1e-9) or (area.left == 0.0 and jet.x < area.center().x)
    expect area.bottom >= if may_be_crowded { camera.bottom } else { jet.base }
    expect not kept_clear.any(other => other.overlaps(area))
    expect game.has_duck or not around(street.duck + xy(0.0, 0.6), xy(1.5, 2.5)).overlaps(area)
    expect figures.count(other => other.area.overlaps(area)) == 1
  }
}

test "whatever is planned, on any screen, each figure can be read and hides nothing" {
  set_time_limit(120s)
  game = Game(streets[each(0..streets.size)])
  for picks in 0..1 << game.street.pipes.size {
    for screen in screens { check_figures(game, screen, picks) }
  }
}

test "wherever the car has been paused, each figure can be read and hides nothing" (seed: u32) {
  var dice = random.new(seed)
  for street in streets {
    x = 1.6 + dice.float() * (street.width - 3.2)
    y = street.surface(x) + 1.0 + dice.float() * (F64(street.supply) / 100.0 - street.surface(x))
    game = with_car(street, Car { position: xy(x, y), angle: dice.float() * 6.2 - 3.1 })
    for screen in screens { check_figures(game, screen, dice.below(512)) }
  }
}

test "on a built street, each figure can be read and hides nothing" (seed: u32, picks: u16) {
  game = Game(random_street(seed).street())
  for screen in screens { check_figures(game, screen, picks, may_be_crowded: true) }
}

test "on the smallest screen, figures by the street's end or in a crowd stay in view" {
  (seed, picks) = each((31509, 0), (1265986400, 49925))
  check_figures(Game(random_street(u32(seed)).street()), screens[0], picks, may_be_crowded: true)
}

test "a jet of 5.15 m on a tall shop has the same figure as its marker" {
  check_figures(Game(largest_parcel().layout.street()), screens[3], 0)
}
