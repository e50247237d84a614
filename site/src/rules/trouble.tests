import ./car { Car, Controls, Side, ride_height }
import ./game { on_road, with_car }
import ./layout { Obstacle, changed, copy_of }
import ./pilot { drive }
import ./streets { streets }
import ./street { Street }
import ./vector { xy }

test "a car is stranded once it has blocked the last jet between two walls" {
  var game = Game(streets[2])
  expect drive(edit game, [:settle("A")]) is none and trouble_in(game) is none
  expect drive(edit game, [:ride("B"), :settle("B")]) is none and trouble_in(game) == :stranded
}

test "a valve is no way out once the only hole beside it is blocked" {
  var game = Game(streets[4])
  expect drive(edit game, [:ride("B"), :ride("C"), :settle("1")]) is none
  expect trouble_in(game) is none
  expect drive(edit game, [:ride("D"), :settle("D")]) is none
  expect game.jets().is_empty() and trouble_in(game) == :stranded

  // Opening the valve again only brings back the jets beyond the hedge.
  expect drive(edit game, [:settle("1")]) is none
  expect game.jets().map(jet => jet.x) == [23.0, 14.0, 5.0] and trouble_in(game) == :stranded
}

test "a car that spins in the air and lands on its roof has fallen" {
  var game = Game(streets[5])
  for _ in 0..90 { _ = game.tick(Controls { lean: :right }) }
  expect trouble_in(game) is none
  while game.car.angle.abs() < 1.8 { _ = game.tick(Controls { wheels: :left }) }
  for _ in 0..400 { _ = game.tick(Controls {}) }
  expect trouble_in(game) == :fallen
}

// Drives from wall to wall, and returns whether any water hit the car on the way.
fn meets_water(take game: Game) -> Bool {
  for wheels in [Side.left, Side.right] {
    for tick in 0..1200 {
      _ = game.tick(Controls { wheels })
      if not game.hits().is_empty() { return true }
      if tick > 120 and game.car.velocity.length() < 0.1 { break }
    }
  }

  false
}

fn can_get_wet(take game: Game) -> Bool {
  if meets_water(game) { return true }
  street = copy game.street
  valve = street.landmarks().first_where(pipe => street.pipes[pipe].fitting is :valve(_))
    else return false
  drive(edit game, [:settle(street.label(valve))]) is none and meets_water(game)
}

// The changes that block every hole but one, and may turn the valve.
fn leaving_open(street: Street, spared: Int, turns_valve: Bool) -> Set<Int> {
  Set.of(street.landmarks().filter(pipe => match street.pipes[pipe].fitting {
    :hole(_) => pipe != spared
    :valve(_) => turns_valve
    else => false
  }))
}

test "a car on the road is told that it's stranded just when no driving can get it wet" {
  set_time_limit(120s)
  street = streets[each(0..streets.size)]
  turns_valve = each(false, true)
  for spared in street.landmarks() {
    for mouth in street.landmarks().map(pipe => street.mouth(pipe)) {
      if mouth.y > 0.0 { continue }
      game = on_road(street, leaving_open(street, spared, turns_valve), mouth.x)
      expect (trouble_in(game) == :stranded) == not can_get_wet(game)
    }
  }
}

fn terrace(left: Int, right: Int, height: Int) -> Obstacle {
  Obstacle { look: :terrace, left, width: right - left, height }
}

test "on a built street, a hole that has no pressure left is no way out, unless plugs would give it some" {
  (loss, is_stuck) = each((600, true), (400, false))

  // A and B are behind a wall. With the other blocked, B has 6 m before its own pipe's loss.
  built = changed(copy_of(0), course => {
    course.supply = 950
    course.pipes[2].loss = loss
    course.obstacles = [terrace(1500, 2100, 300)]
  })

  game = on_road(built.street(), Set<Int>(), 10.0)
  expect game.jets().all(jet => jet.x > 15.0) and (trouble_in(game) == :stranded) == is_stuck
}

test "a car that's up on a terrace with no jet is stranded just if it can't drive off" {
  (obstacles, is_stuck) = each(
    ([terrace(1450, 1650, 600), terrace(1650, 2000, 200), terrace(2000, 2650, 200)], true),
    ([terrace(1450, 1650, 600), terrace(1650, 2000, 200), terrace(2001, 2650, 200)], false),
    ([terrace(1450, 1650, 600), terrace(1650, 2000, 500), terrace(2000, 2650, 500)], false),
    ([terrace(1450, 1650, 100), terrace(1650, 2000, 200), terrace(2000, 2650, 200)], false),
  )

  street = changed(copy_of(0), course => {
    course.pipes[0].end = :joint
    course.pipes[1].end = :joint
    course.obstacles = copy obstacles
  }).street()

  game = with_car(street, Car { position: xy(23.0, street.surface(23.0) + ride_height) })
  expect game.car.is_on_road and (trouble_in(game) == :stranded) == is_stuck
}
