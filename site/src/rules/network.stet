// The pipes under a street, and how high they throw water. Lengths here are whole centimeters, so
// that the rules can be proved exactly.
//
// The pipes branch out from one supply. Each pipe loses some pressure for every leak that it feeds,
// and a jet rises as far as the pressure that's left will lift it.
part network_model

pub type Hole = open | blocked
pub type Valve = open | shut

// What a pipe has at its far end. A crack is a weak spot in the road, and isn't a hole yet.
pub type Fitting = joint | crack | hole(Hole) | valve(Valve)

// As much of a pipe as makes a difference to the pressure.
pub data NetworkPipe {
  // The pipe that this one branches from. Pipe 0 comes straight from the supply, and ignores this.
  upstream: Size,
  // The height of water that this pipe loses for each leak that it feeds.
  loss: Size,
  // How far above the lowest road its fitting comes out.
  elevation: Size = 0,
}

pub type Network {
  // How high the supply would lift water if nothing leaked.
  pub readonly supply: Size,
  pub readonly pipes: List<NetworkPipe>,
  pub readonly fittings: List<Fitting>,
}
  claim @fittings.size == @pipes.size
  claim every at in 1..@pipes.size { @pipes[at].upstream < at }
  // Every leak draws on pipe 0, so every leak costs the others something.
  claim @pipes.size > 0 and @pipes[0].loss > 0

// Returns none unless the pipes form a tree that grows from pipe 0.
pub fn Network.of(
  supply: Size,
  take pipes: List<NetworkPipe>,
  take fittings: List<Fitting>,
) -> Network? {
  spec given = old pipes
  claim (result is not none)
    == (given.size > 0
      and given[0].loss > 0
      and (old fittings).size == given.size
      and is_tree(given))
  claim if result is some(network) {
    network.supply == supply and network.pipes == given and network.fittings == old fittings
  }

  if pipes.is_empty() or pipes[0].loss == 0 or fittings.size != pipes.size { return none }
  for at in 1..pipes.size {
    if pipes[at].upstream >= at { return none }
  }

  Network { supply, pipes, fittings }
}

// Whether water has to run through `pipe` to reach the end of `target`.
pub fn Network.feeds(self, pipe: Int, target: Int) -> Bool {
  require 0 <= pipe < @pipes.size, 0 <= target < @pipes.size
  claim result == is_on_route(@pipes, pipe, target)

  var at = target
  while at > pipe { at = @pipes[at].upstream }

  at == pipe
}

// Whether water gets as far as the end of this pipe.
pub fn Network.is_supplied(self, pipe: Int) -> Bool {
  require 0 <= pipe < @pipes.size
  claim result == is_wet(@pipes, @fittings, pipe)
  claim result == not is_cut_off(self, pipe)

  var at = pipe
  while at > 0 {
    at = @pipes[at].upstream
    if @fittings[at] == :valve(:shut) { return false }
  }

  true
}

pub fn Network.is_leaking(self, pipe: Int) -> Bool {
  require 0 <= pipe < @pipes.size
  claim result == is_leak(@pipes, @fittings, pipe)

  @fittings[pipe] == :hole(:open) and @is_supplied(pipe)
}

// How many leaks draw their water through this pipe.
pub fn Network.flow(self, pipe: Int) -> Int {
  require 0 <= pipe < @pipes.size
  claim result == leaks_through(@pipes, @fittings, pipe, @pipes.size)
  claim if is_cut_off(self, pipe) { result == 0 } by {
    only_a_valve_cuts_off(self, pipe)
    nothing_flows_when_dry(@pipes, @fittings, pipe, @pipes.size)
  }

  var leaks = 0
  for target in 0..@pipes.size {
    if @feeds(pipe, target) and @is_leaking(target) { leaks += 1 }
  }

  leaks
}

// How much pressure is lost between the supply and the end of this pipe.
fn Network.pressure_lost(self, pipe: Int) -> Int {
  require 0 <= pipe < @pipes.size
  claim result == loss_up_to(@pipes, @fittings, pipe)

  var at = pipe, lost = @pipes[0].loss * @flow(0)
  while at > 0 {
    lost += @pipes[at].loss * @flow(at)
    at = @pipes[at].upstream
  }

  lost
}

// The height of the jet at the end of this pipe, which is 0 if there's no jet.
pub fn Network.height(self, pipe: Int) -> Int {
  require 0 <= pipe < @pipes.size
  claim result == jet_height(self, pipe)
  claim if is_cut_off(self, pipe) { result == 0 }

  if not @is_leaking(pipe) { return 0 }
  max(0, @supply - @pressure_lost(pipe) - @pipes[pipe].elevation)
}

// Blocks a hole, or turns a valve. This is what a car does by settling on one.
pub fn Network.press(edit self, pipe: Int) {
  require 0 <= pipe < @pipes.size
  claim identical(self, Network { ..old self, fittings: @fittings })
  claim every other in 0..@pipes.size { other == pipe or @fittings[other] == old @fittings[other] }
  claim if old @fittings[pipe] is :hole(_) { @fittings[pipe] == :hole(:blocked) }
  claim if old @fittings[pipe] == :valve(:open) { @fittings[pipe] == :valve(:shut) }
  claim if old @fittings[pipe] == :valve(:shut) { @fittings[pipe] == :valve(:open) }
  claim if old @fittings[pipe] is :joint | :crack { @fittings[pipe] == old @fittings[pipe] }

  // Plugging one leak makes every other jet rise.
  claim every other in 0..@pipes.size {
    if (old self).is_leaking(pipe) and other != pipe and jet_height(old self, other) > 0 {
      jet_height(self, other) > jet_height(old self, other)
    }
  } by {
    plugging_raises_the_rest(old self, self, pipe, other)
  }

  // Plugging a hole that's cut off changes no jet.
  claim every other in 0..@pipes.size {
    if old @fittings[pipe] == :hole(:open) and is_cut_off(old self, pipe) {
      jet_height(self, other) == jet_height(old self, other)
    }
  } by {
    a_dry_hole_changes_nothing(old self, self, pipe, other)
  }

  @fittings[pipe] = pressed(@fittings[pipe])
}

// Opens a crack or a blocked hole. This is what a car does by landing hard on one.
pub fn Network.strike(edit self, pipe: Int) {
  require 0 <= pipe < @pipes.size
  claim identical(self, Network { ..old self, fittings: @fittings })
  claim every other in 0..@pipes.size { other == pipe or @fittings[other] == old @fittings[other] }
  claim if old @fittings[pipe] is :hole(_) | :crack { @fittings[pipe] == :hole(:open) }
  claim if old @fittings[pipe] is :joint | :valve(_) { @fittings[pipe] == old @fittings[pipe] }

  // A new leak makes every other running jet fall, and starts none but its own.
  claim every other in 0..@pipes.size {
    if is_weak(old @fittings[pipe]) and not is_cut_off(old self, pipe) and other != pipe {
      jet_height(self, other) <= max(0, jet_height(old self, other) - 1)
    }
  } by {
    bursting_lowers_the_rest(old self, self, pipe, other)
  }

  // Opening a hole that's cut off changes no jet.
  claim every other in 0..@pipes.size {
    if is_weak(old @fittings[pipe]) and is_cut_off(old self, pipe) {
      jet_height(self, other) == jet_height(old self, other)
    }
  } by {
    a_dry_hole_changes_nothing(self, old self, pipe, other)
  }

  @fittings[pipe] = struck(@fittings[pipe])
}

pub table pressed(fitting: Fitting) -> Fitting {
  :hole(_)      => :hole(:blocked)
  :valve(:open) => :valve(:shut)
  :valve(:shut) => :valve(:open)
  else          => fitting
}

pub table struck(fitting: Fitting) -> Fitting {
  :hole(_) or :crack => :hole(:open)
  else               => fitting
}
