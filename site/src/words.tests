import random
import ./rules/car { Car, Controls, Side, axles, ride_height, wheel_radius }
import ./rules/edits { random_street }
import ./rules/game { with_car }
import ./rules/layout { copy_of }
import ./rules/street { Street }
import ./rules/streets { streets }
import ./rules/vector { xy }

const go_left = "Nearly! Drive left (←), and stop under PARK HERE."
const go_right = "Nearly! Drive right (→), and stop under PARK HERE."

// A car that has stood at `x` for a second, on whatever is there.
fn standing_at(street: Street, x: F64) -> Game {
  var game = with_car(street, Car { position: xy(x, street.surface(x) + ride_height) })
  for _ in 0..ticks_a_second { _ = game.tick(Controls {}) }
  game
}

test "a car 2.5 m from the bay's middle is told the way, and one 2.1 m from it parks" {
  street = streets[0]
  expect tip(standing_at(street, street.bay().x - 2.5)) == go_right
  expect tip(standing_at(street, street.bay().x + 2.5)) == go_left
  expect standing_at(street, street.bay().x + each(-2.1, 2.1)).is_parked
}

test "wherever a car stands on a garage, it parks, or doing as it's told parks it" {
  street = streets[each(0..streets.size)]

  // Any nearer the edge, it would lie on its belly with its wheels in the air.
  var x = street.garage.left + 0.75
  while x < street.width - 1.6 {
    var game = standing_at(street, x)
    advice = tip(game)
    expect game.is_parked != (advice == go_left or advice == go_right)

    lean = if advice == go_left { Side.left } else { :right }
    for _ in 0..3 * ticks_a_second {
      _ = game.tick(if tip(game) == advice { Controls { lean } } else { Controls {} })
    }

    expect game.is_parked
    x += 0.25
  }
}

test "a car that stands anywhere else, such as on a shop, isn't told that it's nearly there" {
  street = streets[each(0..streets.size)]
  for meter in 2..street.garage.left.to_int_clamped() - 1 {
    expect not tip(standing_at(street, F64(meter))).starts_with("Nearly")
  }
}

test "over the garage, only a car on its wheels is told the way, however fast it's going" {
  street = streets[0]
  standing = Car { position: xy(28.5, 5.0 + ride_height) }
  expect tip(with_car(street, Car { ..standing, velocity: xy(7.0, 0.0) })) == go_right
  expect tip(with_car(street, Car { position: xy(28.5, 7.0) })) == street.tip
  expect tip(with_car(street, Car { ..standing, angle: each(1.6, 3.1) })).starts_with("Lean either")
}

fn stands_on_both_wheels(game: Game) -> Bool {
  bottoms = axles.map(axle => game.car.place(axle).y - wheel_radius)
  game.car.is_on_road and game.car.is_upright() and (bottoms[0] - bottoms[1]).abs() < 0.1
}

test "however a built street is driven, the advice to restart keeps to its two rules" {
  set_time_limit(120s)
  var dice = random.new(1), stranded = 0, stuck = 0, freed = 0
  for seed in 0..30 {
    var game = Game(random_street(u32(seed)).street()), dry_ticks = 0
    for _ in 0..30 {
      controls = Controls { lean: Side.all[dice.below(3)], is_sunroof_open: dice.below(4) == 0 }
      for _ in 0..20 + dice.below(300) {
        is_wet = not game.hits().is_empty()
        _ = game.tick(controls)
        if game.is_parked { break }
        if is_wet and dry_ticks >= 1200 { freed += 1 }
        dry_ticks = if is_wet or game.ticks == 0 { 0 } else { dry_ticks + 1 }

        said = tip(game)
        (is_stranded, is_near) = (said.starts_with("High and dry!"), said.starts_with("Nearly!"))
        is_asked = said.ends_with(". Stuck? Restart the street (R).")
        if is_stranded { expect stands_on_both_wheels(game) }
        expect is_asked == (dry_ticks >= 1200 and not is_stranded and not is_near)
        stranded += Int(is_stranded)
        stuck += Int(is_asked)
      }
    }
  }

  expect stranded > 0 and stuck > 0 and freed > 0
}

test "a car that's nearly there isn't asked if it's stuck, however long it has been dry" {
  var game = standing_at(copy_of(0).street(), 28.0)
  _ = game.tick(Controls { is_sunroof_open: true })
  for _ in 0..11 * ticks_a_second { _ = game.tick(Controls {}) }
  expect may_be_stuck(game, none) and tip(game) == go_right
}
