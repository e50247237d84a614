// The words that the claims about a game use. None of this runs.
part of game

// The clock has 120 ticks a second. The claims say so themselves, apart from `ticks_a_second`, so
// that a slip in that fails a proof.
pub spec fn ticks_in(seconds: Int) -> Int { seconds * 120 }

spec fn Game.next_motion(self, asked: Controls) -> Motion {
  moved(@car, @hits(), @street.blocks(), if @is_parked { Controls {} } else { asked })
}

// Whether gravity is all that has acted on the car for one tick.
spec fn falls_freely(before: Car, after: Car) -> Bool {
  identical(after.velocity, xy(before.velocity.x, before.velocity.y - gravity * tick_seconds))
    and identical(after.position, before.position + after.velocity * tick_seconds)
}

// Whether the car is standing at the height of `place`, and no further than `reach` to either side.
spec fn stands_by(place: Vector, x: F64, touch: Touch, reach: F64) -> Bool {
  touch.floor == place.y and (place.x - x).abs() <= reach
}

spec fn is_hard(touch: Touch) -> Bool { touch.landing_speed >= hard_speed }

spec fn lands_hard_by(mouth: Vector, motion: Motion) -> Bool {
  is_hard(motion.touch) and stands_by(mouth, motion.car.position.x, motion.touch, shock_reach)
}

spec fn Game.rests_on(self, spot: Spot, touch: Touch) -> Bool {
  is_still = touch.wheels > 0 and @car.is_upright() and @car.velocity.length() < resting_speed
  is_still and match spot {
    :fitting(pipe) => 0 <= pipe < @network.pipes.size
      and stands_by(@street.mouth(pipe), @car.position.x, touch, settling_reach)
    :bay => stands_by(@street.bay(), @car.position.x, touch, parking_reach)
  }
}

spec fn Game.rests_on_anything(self, touch: Touch) -> Bool {
  @rests_on(:bay, touch) or any pipe, fitting in @network.fittings {
    @rests_on(:fitting(pipe), touch)
      and (fitting == :hole(:open) or (fitting is :valve(_) and @turned_valve != pipe))
  }
}

spec fn Game.has_just_settled_on(self, spot: Spot) -> Bool {
  @spot == spot and @rested_ticks == settling_ticks
}

spec fn Game.has_left(self, pipe: Int) -> Bool {
  (@street.mouth(pipe) - @car.position).length() > leaving_reach
}

// Whether a crack or a plug has opened on a pipe that isn't cut off.
spec fn has_new_leak(before: Network, after: Network) -> Bool {
  require after.pipes == before.pipes

  any pipe, was in before.fittings {
    is_weak(was) and after.fittings[pipe] == :hole(:open) and not is_cut_off(before, pipe)
  }
}

spec fn others_rise(before: Network, after: Network, plug: Int) -> Bool {
  require after.pipes == before.pipes

  every pipe in 0..before.pipes.size {
    if pipe != plug and jet_height(before, pipe) > 0 {
      jet_height(after, pipe) > jet_height(before, pipe)
    }
  }
}

spec fn others_fall(before: Network, after: Network) -> Bool {
  require after.pipes == before.pipes

  every pipe in 0..before.pipes.size {
    if jet_height(before, pipe) > 0 { jet_height(after, pipe) < jet_height(before, pipe) }
  }
}
