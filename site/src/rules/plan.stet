// Trying out changes on a copy of the network. The same rules work out the real jets.
import ./game { jet_of }
import ./network { Fitting, Network }
import ./street { Street, centimeters }

// A jet is beside the garage if it's within this many centimeters of it.
const garage_reach = 500

// The one thing that a car could do to a fitting.
pub table verb_for(fitting: Fitting) -> Literal {
  :hole(:open)    => "Block"
  :hole(:blocked) => "Unplug"
  :crack          => "Burst"
  :valve(:open)   => "Shut valve"
  :valve(:shut)   => "Open valve"
  :joint          => ""
}

// What each of those verbs leads a player to expect.
spec fn as_promised(fitting: Fitting) -> Fitting {
  match fitting {
    :hole(:open) => :hole(:blocked)
    :hole(:blocked) | :crack => :hole(:open)
    :valve(:open) => :valve(:shut)
    :valve(:shut) => :valve(:open)
    :joint => :joint
  }
}

// The network as it would be once the car had done that to each of these pipes.
pub fn sketch(take network: Network, changes: Set<Int>) -> Network {
  claim result.supply == old network.supply and result.pipes == old network.pipes
  claim every pipe, was in old network.fittings {
    result.fittings[pipe] == if changes.has(pipe) { as_promised(was) } else { was }
  }

  for pipe in 0..network.pipes.size {
    if not changes.has(pipe) { continue }
    if network.fittings[pipe] is :crack | :hole(:blocked) {
      network.strike(pipe)
    } else {
      network.press(pipe)
    }
  }

  network
}

// How far the jet that's beside the garage rises above its roof. That's negative if it falls short,
// and none if there's no jet there.
pub fn clearance(street: Street, network: Network) -> F64? {
  pipe = try street.landmarks().last_where(it => {
    network.height(it) > 0 and centimeters(street.garage.left - street.pipes[it].x) <= garage_reach
  })

  jet_of(street, network, pipe).top - street.garage.top
}
