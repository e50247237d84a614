// Short-lived decorations that show what has just happened. They never affect the game.
import ./rules/game { Event, Game, hard_speed }
import ./rules/vector { Vector, xy }
import ./rules/water { Jet }

pub type Kind = change(meters: F64) | rubble | dust | sparkle | confetti | shake | remark(Text)

pub data Effect { kind: Kind, at: Vector, age: F64 = 0.0 }

pub table lifetime(kind: Kind) -> F64 {
  :change(_) or :remark(_) => 2.2
  :confetti                => 3.5
  :shake                   => 0.35
  else                     => 0.9
}

// Adds the effects of an event. The driver says one thing at a time.
pub fn add(edit effects: List<Effect>, event: Event, game: Game) {
  here = game.car.position
  effects.push(match event {
    :bumped(speed) => Effect { kind: if speed >= hard_speed { :shake } else { :dust }, at: here }
    :burst(pipe) => Effect { kind: :rubble, at: game.street.mouth(pipe) }
    :blocked(pipe) | :turned(pipe) => Effect { kind: :sparkle, at: game.street.mouth(pipe) }
    :found_duck => Effect { kind: :sparkle, at: game.street.duck }
    :parked => Effect { kind: :confetti, at: here }
  })

  if remark_on(event, game) is some(words) {
    effects.retain(effect => effect.kind is not :remark(_))
    effects.push(Effect { kind: :remark(words), at: here })
  }
}

fn remark_on(event: Event, game: Game) -> Text? {
  choices: List<Text> = match event {
    :bumped(speed) if speed >= hard_speed => ["Oof.", "My suspension!", "I meant that."]
    :bumped(_) => return none
    :burst(_) => ["That wasn't me.", "Oh dear.", "Up we go again."]
    :blocked(_) => ["Snug.", "That's one less.", "You're welcome, council."]
    :turned(_) => ["Was that important?", "Clunk."]
    :found_duck => ["Hop in.", "Mind the seats."]
    :parked => ["Perfectly legal.", "Is it pay and display?", "Room to spare."]
  }

  choices[game.ticks % choices.size]
}

// A label for each jet that has risen or fallen, at its new top. A jet that has only just started
// or stopped is plain enough without one.
pub fn changes(before: [Jet], after: [Jet]) -> List<Effect> {
  after.filter_map(jet => {
    was = try before.first_where(other => other.pipe == jet.pipe)
    if was.top == jet.top { return none }
    Effect { kind: :change(jet.top - was.top), at: xy(jet.x, jet.top) }
  })
}

pub fn age(edit effects: List<Effect>, seconds: F64) {
  for edit effect in effects { effect.age += seconds }
  effects.retain(effect => effect.age < lifetime(effect.kind))
}
