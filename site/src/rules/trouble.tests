import ./car { Controls }
import ./pilot { drive }
import ./streets { streets }

test "a car is stranded once it has blocked the last jet between two walls" {
  var game = Game(streets[2])
  expect drive(edit game, [:settle("A")]) is none and trouble_in(game) is none
  expect drive(edit game, [:ride("B"), :settle("B")]) is none and trouble_in(game) == :stranded
}

test "a valve is no way out once the only hole beside it is blocked" {
  var game = Game(streets[4])
  expect drive(edit game, [:ride("B"), :ride("C"), :settle("1")]) is none
  expect trouble_in(game) is none
  expect drive(edit game, [:ride("D"), :settle("D")]) is none
  expect game.jets().is_empty() and trouble_in(game) == :stranded

  // Opening the valve again only brings back the jets beyond the hedge.
  expect drive(edit game, [:settle("1")]) is none
  expect game.jets().map(jet => jet.x) == [23.0, 14.0, 5.0] and trouble_in(game) == :stranded
}

test "a car that spins in the air and lands on its roof has fallen" {
  var game = Game(streets[5])
  for _ in 0..90 { _ = game.tick(Controls { lean: :right }) }
  expect trouble_in(game) is none
  while game.car.angle.abs() < 1.8 { _ = game.tick(Controls { wheels: :left }) }
  for _ in 0..400 { _ = game.tick(Controls {}) }
  expect trouble_in(game) == :fallen
}
