// A driver for tests. It has only a player's controls, and changes them ten times a second.
import ./car { Controls, Side }
import ./game { Game, ticks_a_second }

// A hole, a crack or a valve is named by its label.
pub type Move = ride(Text) | settle(Text) | smash(Text) | grab_duck | park

// For each street, a way to collect its duck and park.
pub const routes: List<List<Move>> = [
  [:ride("B"), :ride("C"), :ride("D"), :park],
  [:settle("A"), :ride("B"), :settle("B"), :ride("C"), :park],
  [:ride("B"), :settle("B"), :ride("A"), :ride("C"), :settle("C"), :ride("D"), :ride("E"), :park],
  [:settle("A"), :ride("B"), :settle("B"), :ride("C"), :smash("D"), :ride("D"), :park],
  [:ride("B"), :ride("C"), :settle("1"), :ride("D"), :grab_duck, :ride("D"), :park],
  [
    :ride("A"), :settle("1"), :settle("A"), :ride("B"), :ride("C"), :settle("C"), :ride("D"),
    :ride("E"), :park,
  ],
  [:ride("C"), :ride("E"), :grab_duck, :ride("E"), :ride("G"), :ride("I"), :park],
  [
    :settle("A"), :ride("B"), :settle("B"), :ride("C"), :ride("D"), :settle("D"), :ride("E"),
    :settle("1"), :smash("F"), :ride("F"), :park,
  ],
]

const reaction_ticks = 12
const patience_seconds = 20

// Returns the first move that the driver couldn't make, if any.
pub fn drive(edit game: Game, moves: [Move]) -> Move? {
  var unread = List<Controls>()
  drive_and_log(edit game, moves, edit unread)
}

// Also adds the controls that the driver held for each tenth of a second to `log`.
pub fn drive_and_log(edit game: Game, moves: [Move], edit log: List<Controls>) -> Move? {
  for move in moves {
    before = copy game
    var ticks = 0
    while not is_done(move, before, game) {
      if ticks > patience_seconds * ticks_a_second { return move }
      controls = controls_for(move, game)
      log.push(controls)
      for _ in 0..reaction_ticks { _ = game.tick(controls) }
      ticks += reaction_ticks
    }
  }

  none
}

pub fn pipe_labeled(game: Game, label: Str) -> Int {
  game.street.landmarks().first_where(pipe => game.street.label(pipe) == label)
    else panic("this street has no such label")
}

fn is_done(move: Move, before: Game, game: Game) -> Bool {
  car = game.car
  is_there = (car.position.x - goal_of(move, game)).abs() < 0.7 and car.velocity.length() < 1.0
  match move {
    :ride(_) =>
      is_there and not car.is_on_road and game.hits().any(hit => hit.jet.top - hit.point.y < 1.3)
    :settle(label) | :smash(label) => {
      pipe = pipe_labeled(game, label)
      game.network.fittings[pipe] != before.network.fittings[pipe]
    }
    :grab_duck => game.has_duck
    :park => game.is_parked
  }
}

fn goal_of(move: Move, game: Game) -> F64 {
  match move {
    :ride(label) | :settle(label) | :smash(label) => game.street.pipes[pipe_labeled(game, label)].x
    :grab_duck => game.street.duck.x
    :park => game.street.bay().x
  }
}

fn controls_for(move: Move, game: Game) -> Controls {
  car = game.car
  goal = goal_of(move, game)
  distance = goal - car.position.x
  has_fallen = car.velocity.length() < 0.5 and not car.is_upright() and game.hits().is_empty()
  is_flying = not car.is_on_road and game.hits().is_empty()
  wants_down =
    move is :settle(_) or (move is :grab_duck and game.street.duck.y < car.position.y - 2.0)

  // A jet finishes the job of centering the car, so the driver lets go early.
  slack = if car.is_on_road { 0.6 } else { 1.7 }
  Controls {
    lean: if has_fallen { :right } else { side_of(distance - car.velocity.x * 0.25, slack) },
    wheels: if is_flying { side_of(-car.angle - car.turn_rate * 0.3, 0.3) } else { :neither },
    is_sunroof_open: wants_down and (distance.abs() < 1.2 or car.is_on_road),
  }
}

fn side_of(value: F64, slack: F64) -> Side {
  if value > slack { :right } else if value < -slack { :left } else { :neither }
}
