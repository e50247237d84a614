// What the network means, written as plainly as possible, and the laws that follow from it. None of
// this runs. The code in network.stet is proved to give the same answers.
part of network

spec fn is_tree(pipes: [NetworkPipe]) -> Bool {
  every at in 1..pipes.size { pipes[at].upstream < at }
}

spec fn is_on_route(pipes: [NetworkPipe], pipe: Int, target: Int) -> Bool {
  require is_tree(pipes), 0 <= target < pipes.size
  decreases target
  claim if result { pipe <= target }
  claim if pipe == 0 { result }

  target == pipe or (target > 0 and is_on_route(pipes, pipe, pipes[target].upstream))
}

spec fn is_wet(pipes: [NetworkPipe], fittings: [Fitting], pipe: Int) -> Bool {
  require is_tree(pipes), fittings.size == pipes.size, 0 <= pipe < pipes.size
  decreases pipe

  if pipe == 0 { return true }
  upstream = pipes[pipe].upstream
  fittings[upstream] != :valve(:shut) and is_wet(pipes, fittings, upstream)
}

spec fn is_leak(pipes: [NetworkPipe], fittings: [Fitting], pipe: Int) -> Bool {
  require is_tree(pipes), fittings.size == pipes.size, 0 <= pipe < pipes.size

  fittings[pipe] == :hole(:open) and is_wet(pipes, fittings, pipe)
}

// How many of the first `count` pipes end in a leak that `pipe` feeds.
spec fn leaks_through(pipes: [NetworkPipe], fittings: [Fitting], pipe: Int, count: Int) -> Int {
  require is_tree(pipes), fittings.size == pipes.size, 0 <= count <= pipes.size
  decreases count
  claim 0 <= result <= count

  if count == 0 { return 0 }
  is_fed_leak = is_on_route(pipes, pipe, count - 1) and is_leak(pipes, fittings, count - 1)
  leaks_through(pipes, fittings, pipe, count - 1) + Int(is_fed_leak)
}

spec fn loss_up_to(pipes: [NetworkPipe], fittings: [Fitting], pipe: Int) -> Int {
  require is_tree(pipes), fittings.size == pipes.size, 0 <= pipe < pipes.size
  decreases pipe
  claim result >= 0

  own = pipes[pipe].loss * leaks_through(pipes, fittings, pipe, pipes.size)
  if pipe == 0 { own } else { own + loss_up_to(pipes, fittings, pipes[pipe].upstream) }
}

pub spec fn jet_height(network: Network, pipe: Int) -> Int {
  require 0 <= pipe < network.pipes.size

  if not is_leak(network.pipes, network.fittings, pipe) { return 0 }
  lost = loss_up_to(network.pipes, network.fittings, pipe)
  max(0, network.supply - lost - network.pipes[pipe].elevation)
}

// Whether there's a shut valve anywhere between the supply and this pipe.
pub spec fn is_cut_off(network: Network, pipe: Int) -> Bool {
  require 0 <= pipe < network.pipes.size

  any valve in 0..pipe {
    network.fittings[valve] == :valve(:shut) and is_on_route(network.pipes, valve, pipe)
  }
}

// Whether a blow would open it.
pub spec fn is_weak(fitting: Fitting) -> Bool { fitting is :crack | :hole(:blocked) }

// Only an open hole has a jet, and no jet rises higher than the supply could lift it.
pub proof fn jets_come_from_the_supply(network: Network, pipe: Int) {
  require 0 <= pipe < network.pipes.size
  claim if network.fittings[pipe] != :hole(:open) { jet_height(network, pipe) == 0 }
  claim jet_height(network, pipe) <= network.supply
}

// Nothing comes out anywhere beyond a shut valve.
pub proof fn cut_off_gives_nothing(network: Network, valve: Int, pipe: Int) {
  require 0 <= valve < pipe < network.pipes.size
  require network.fittings[valve] == :valve(:shut), is_on_route(network.pipes, valve, pipe)
  decreases pipe
  claim not is_wet(network.pipes, network.fittings, pipe)
  claim jet_height(network, pipe) == 0

  upstream = network.pipes[pipe].upstream
  if upstream != valve { cut_off_gives_nothing(network, valve, upstream) }
}

// A pipe is dry exactly when it's cut off.
proof fn only_a_valve_cuts_off(network: Network, pipe: Int) {
  require 0 <= pipe < network.pipes.size
  decreases pipe
  claim is_wet(network.pipes, network.fittings, pipe) == not is_cut_off(network, pipe)

  if pipe > 0 { only_a_valve_cuts_off(network, network.pipes[pipe].upstream) }
}

proof fn nothing_flows_when_dry(pipes: [NetworkPipe], fittings: [Fitting], pipe: Int, count: Int) {
  require is_tree(pipes), fittings.size == pipes.size, 0 <= pipe < pipes.size
  require not is_wet(pipes, fittings, pipe), 0 <= count <= pipes.size
  decreases count
  claim leaks_through(pipes, fittings, pipe, count) == 0

  if count > 0 {
    dryness_spreads(pipes, fittings, pipe, count - 1)
    nothing_flows_when_dry(pipes, fittings, pipe, count - 1)
  }
}

proof fn dryness_spreads(pipes: [NetworkPipe], fittings: [Fitting], pipe: Int, target: Int) {
  require is_tree(pipes), fittings.size == pipes.size, 0 <= pipe < pipes.size
  require not is_wet(pipes, fittings, pipe), 0 <= target < pipes.size
  decreases target
  claim if is_on_route(pipes, pipe, target) { not is_wet(pipes, fittings, target) }

  if target > 0 {
    dryness_spreads(pipes, fittings, pipe, pipes[target].upstream)
  }
}

// The two differ only in one fitting, which is an open hole before, and a plug or a crack after.
// Read backward, that's a burst.
spec fn is_plugged(pipes: [NetworkPipe], before: [Fitting], after: [Fitting], plug: Int) -> Bool {
  is_tree(pipes)
    and before.size == pipes.size
    and after.size == pipes.size
    and 0 <= plug < pipes.size
    and before[plug] == :hole(:open)
    and is_weak(after[plug])
    and every pipe in 0..pipes.size { pipe == plug or after[pipe] == before[pipe] }
}

// Plugging one leak makes every other jet rise.
pub proof fn plugging_raises_the_rest(before: Network, after: Network, plug: Int, other: Int) {
  require after.supply == before.supply, after.pipes == before.pipes
  require is_plugged(before.pipes, before.fittings, after.fittings, plug)
  require is_leak(before.pipes, before.fittings, plug)
  require 0 <= other < before.pipes.size, other != plug, jet_height(before, other) > 0
  claim jet_height(after, other) > jet_height(before, other)

  plug_dries_nothing(before.pipes, before.fittings, after.fittings, plug, other)
  plug_lowers_loss(before.pipes, before.fittings, after.fittings, plug, other)
}

proof fn bursting_lowers_the_rest(before: Network, after: Network, burst: Int, other: Int) {
  require after.supply == before.supply, after.pipes == before.pipes
  require is_plugged(before.pipes, after.fittings, before.fittings, burst)
  require not is_cut_off(before, burst), 0 <= other < before.pipes.size, other != burst
  claim jet_height(after, other) <= max(0, jet_height(before, other) - 1)

  only_a_valve_cuts_off(before, burst)
  if jet_height(after, other) > 0 { plugging_raises_the_rest(after, before, burst, other) }
}

proof fn a_dry_hole_changes_nothing(open: Network, plugged: Network, plug: Int, other: Int) {
  require plugged.supply == open.supply, plugged.pipes == open.pipes
  require is_plugged(open.pipes, open.fittings, plugged.fittings, plug)
  require is_cut_off(open, plug) or is_cut_off(plugged, plug), 0 <= other < open.pipes.size
  claim jet_height(plugged, other) == jet_height(open, other)

  only_a_valve_cuts_off(open, plug)
  plug_dries_nothing(open.pipes, open.fittings, plugged.fittings, plug, other)
  plug_lowers_loss(open.pipes, open.fittings, plugged.fittings, plug, other)
}

proof fn plug_dries_nothing(
  pipes: [NetworkPipe],
  before: [Fitting],
  after: [Fitting],
  plug: Int,
  pipe: Int,
) {
  require is_plugged(pipes, before, after, plug), 0 <= pipe < pipes.size
  decreases pipe
  claim is_wet(pipes, after, pipe) == is_wet(pipes, before, pipe)

  if pipe > 0 {
    plug_dries_nothing(pipes, before, after, plug, pipes[pipe].upstream)
  }
}

proof fn plug_lowers_flow(
  pipes: [NetworkPipe],
  before: [Fitting],
  after: [Fitting],
  plug: Int,
  pipe: Int,
  count: Int,
) {
  require is_plugged(pipes, before, after, plug), 0 <= count <= pipes.size
  decreases count
  claim leaks_through(pipes, after, pipe, count)
    == leaks_through(pipes, before, pipe, count)
      - Int(plug < count and is_on_route(pipes, pipe, plug) and is_wet(pipes, before, plug))

  if count > 0 {
    // Every other leak is still supplied, so only the plug drops out of the count.
    plug_dries_nothing(pipes, before, after, plug, count - 1)
    plug_lowers_flow(pipes, before, after, plug, pipe, count - 1)
  }
}

proof fn plug_lowers_loss(
  pipes: [NetworkPipe],
  before: [Fitting],
  after: [Fitting],
  plug: Int,
  pipe: Int,
) {
  require is_plugged(pipes, before, after, plug), 0 <= pipe < pipes.size
  decreases pipe
  claim if is_wet(pipes, before, plug) {
    loss_up_to(pipes, after, pipe) + pipes[0].loss <= loss_up_to(pipes, before, pipe)
  } else {
    loss_up_to(pipes, after, pipe) == loss_up_to(pipes, before, pipe)
  }

  plug_lowers_flow(pipes, before, after, plug, pipe, pipes.size)
  if pipe > 0 {
    plug_lowers_loss(pipes, before, after, plug, pipes[pipe].upstream)
  }
}
