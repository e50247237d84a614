import ./streets { streets }
import ./street { meters }

// Puddle Lane with a joint for D, and C and the garage at these places, in centimeters.
fn clearance_with(hole: Int, garage: Int, last: Fitting = :joint) -> Int? {
  var street = copy streets[0]
  street.pipes[0].fitting = last
  street.pipes[1].x = meters(hole)
  street.garage.left = meters(garage)
  clearance(street, street.network()).map(centimeters)
}

test "the verdict is about a jet within 5 m of the garage, wherever that begins" {
  for garage in 2600..3300 {
    expect clearance_with(garage - 500, garage) == 200
    expect clearance_with(garage - 501, garage) is none
  }
}

test "a valve or a crack beside the garage is no jet" {
  expect clearance_with(1800, 2650, last: each(Fitting.valve(:open), :crack)) is none
}

test "on each of the eight streets, the verdict is about the last hole or crack" {
  street = streets[each(0..streets.size)]
  last = street.landmarks().last() else panic("a street has markers")
  for picks in 0..1 << street.pipes.size {
    changes = Set.of(street.landmarks().filter(pipe => (picks >> pipe) & 1 == 1))
    network = sketch(street.network(), changes)
    above = jet_of(street, network, last).top - street.garage.top
    expect clearance(street, network) == if network.height(last) > 0 { some(above) } else { none }
  }
}
