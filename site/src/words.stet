// What the page says about a game.
import ./rules/game { Game, ticks_a_second }
import ./rules/trouble { may_be_stuck, trouble_in }

// A time is rounded up, so that one that's shown as par really is within it.
pub fn clock(ticks: Int) -> Text {
  tenths = (ticks * 10).ceil_div(ticks_a_second)
  "{tenths / 10}.{tenths % 10} s"
}

expect [0, 1, 120, 1801].map(clock) == ["0.0 s", "0.1 s", "1.0 s", "15.1 s"]

// Where the car is, for someone who can't see the canvas.
pub fn whereabouts(game: Game) -> Text {
  if game.is_parked { return "The car is parked on the roof." }
  if game.hits().first() is some(hit) {
    return "The car is on jet {game.street.label(hit.jet.pipe)}."
  }

  if game.car.is_on_road { "The car is on its wheels." } else { "The car is off the jets." }
}

// A car floats a little under the top of its jet, so it needs about this much to spare.
const room_to_land = 1.0

pub fn verdict(clearance: F64?) -> Text {
  above = clearance else return "There'd be no jet beside the garage."
  gap = "{above.abs().to_fixed(1)} m"
  if above < 0.0 {
    return "The jet beside the garage would be {gap} short of the roof."
  }

  // The comparison allows for rounding, so that it agrees with the figure that's shown.
  ending = if above < room_to_land - 0.05 { "That's tight." } else { "That'll do." }
  "The jet beside the garage would clear the roof by {gap}. {ending}"
}

expect verdict(0.3) == "The jet beside the garage would clear the roof by 0.3 m. That's tight."

pub fn tip(game: Game) -> Text {
  trouble = trouble_in(game)
  advice: Text = match trouble {
    some(:fallen) =>
      "Lean either way to rock back onto your wheels. In the air, spin them to stay level."
    some(:stranded) => "High and dry! No jet can reach you here, so restart the street (R)."
    some(:left_of_bay) => "Nearly! Drive right (→), and stop under PARK HERE."
    some(:right_of_bay) => "Nearly! Drive left (←), and stop under PARK HERE."
    none => game.street.tip
  }

  if may_be_stuck(game, trouble) { "{advice} Stuck? Restart the street (R)." } else { advice }
}
