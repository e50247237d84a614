import ./car { Controls, Side }
import ./game { on_road }
import ./pilot { drive }
import ./streets { streets }
import ./street { Street }

test "a car is stranded once it has blocked the last jet between two walls" {
  var game = Game(streets[2])
  expect drive(edit game, [:settle("A")]) is none and trouble_in(game) is none
  expect drive(edit game, [:ride("B"), :settle("B")]) is none and trouble_in(game) == :stranded
}

test "a valve is no way out once the only hole beside it is blocked" {
  var game = Game(streets[4])
  expect drive(edit game, [:ride("B"), :ride("C"), :settle("1")]) is none
  expect trouble_in(game) is none
  expect drive(edit game, [:ride("D"), :settle("D")]) is none
  expect game.jets().is_empty() and trouble_in(game) == :stranded

  // Opening the valve again only brings back the jets beyond the hedge.
  expect drive(edit game, [:settle("1")]) is none
  expect game.jets().map(jet => jet.x) == [23.0, 14.0, 5.0] and trouble_in(game) == :stranded
}

test "a car that spins in the air and lands on its roof has fallen" {
  var game = Game(streets[5])
  for _ in 0..90 { _ = game.tick(Controls { lean: :right }) }
  expect trouble_in(game) is none
  while game.car.angle.abs() < 1.8 { _ = game.tick(Controls { wheels: :left }) }
  for _ in 0..400 { _ = game.tick(Controls {}) }
  expect trouble_in(game) == :fallen
}

// Drives from wall to wall, and returns whether any water hit the car on the way.
fn meets_water(take game: Game) -> Bool {
  for wheels in [Side.left, Side.right] {
    for tick in 0..1200 {
      _ = game.tick(Controls { wheels })
      if not game.hits().is_empty() { return true }
      if tick > 120 and game.car.velocity.length() < 0.1 { break }
    }
  }

  false
}

fn can_get_wet(take game: Game) -> Bool {
  if meets_water(game) { return true }
  street = copy game.street
  valve =
    street.landmarks().first_where(pipe => street.runs[pipe].fitting is :valve(_)) else return false
  drive(edit game, [:settle(street.label(valve))]) is none and meets_water(game)
}

// The changes that block every hole but one, and may turn the valve.
fn leaving_open(street: Street, spared: Int, turns_valve: Bool) -> Set<Int> {
  Set.of(street.landmarks().filter(pipe => match street.runs[pipe].fitting {
    :hole(_) => pipe != spared
    :valve(_) => turns_valve
    else => false
  }))
}

test "a car on the road is told that it's stranded just when no driving can get it wet" {
  set_time_limit(120s)
  street = streets[each(0..streets.size)]
  turns_valve = each(false, true)
  for spared in street.landmarks() {
    for mouth in street.landmarks().map(pipe => street.mouth(pipe)) {
      if mouth.y > 0.0 { continue }
      game = on_road(street, leaving_open(street, spared, turns_valve), mouth.x)
      expect (trouble_in(game) == :stranded) == not can_get_wet(game)
    }
  }
}
