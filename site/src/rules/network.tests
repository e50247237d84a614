// A main with a leak on it, and a valve that leads to two more leaks and a crack:
//
//   supply - 0 hole - 1 valve - 2 hole - 3 hole, a meter up
//                        \---- 4 crack
fn sample() -> Network {
  pipes: List<NetworkPipe> = [
    NetworkPipe { upstream: 0, loss: 100 },
    NetworkPipe { upstream: 0, loss: 20 },
    NetworkPipe { upstream: 1, loss: 30 },
    NetworkPipe { upstream: 2, loss: 50, elevation: 100 },
    NetworkPipe { upstream: 1, loss: 10 },
  ]
  fittings: List<Fitting> = [:hole(:open), :valve(:open), :hole(:open), :hole(:open), :crack]
  Network.of(1000, pipes, fittings) else panic("the sample is a tree")
}

fn heights(network: Network) -> List<Int> {
  List.filled_by(network.pipes.size, pipe => network.height(pipe))
}

test "each pipe loses pressure for the leaks that it feeds" {
  expect heights(sample()) == [700, 0, 600, 450, 0]
  expect List.filled_by(5, pipe => sample().flow(pipe)) == [3, 2, 2, 1, 0]
}

test "a plug helps most on its own branch" {
  var network = sample()
  network.press(3)
  expect heights(network) == [800, 0, 750, 0, 0]
}

test "a shut valve cuts off its branch, until it's turned again" {
  var network = sample()
  network.press(1)
  expect heights(network) == [900, 0, 0, 0, 0]
  network.press(1)
  expect network == sample()
}

test "a crack that bursts lowers every other jet" {
  var network = sample()
  network.strike(4)
  expect heights(network) == [600, 0, 480, 330, 530]
}

test "a hole that's cut off gives nothing and costs nothing" {
  var network = sample()
  network.press(1)
  network.strike(4)
  expect network.fittings[4] == :hole(:open)
  expect heights(network) == [900, 0, 0, 0, 0]
}

test "plugging a hole that's cut off gains nothing until its valve is opened" {
  var network = sample()
  network.press(1)
  network.press(3)
  expect heights(network) == [900, 0, 0, 0, 0]
  network.press(1)
  expect heights(network) == [800, 0, 750, 0, 0]
}

test "a strike knocks a plug out, and leaves a valve alone" {
  var network = sample()
  network.press(0)
  network.strike(0)
  network.strike(1)
  expect network == sample()
}

test "pipes that don't grow from the supply are refused" {
  main = NetworkPipe { upstream: 0, loss: 1 }
  expect Network.of(10, [], []) is none
  expect Network.of(10, [main], []) is none
  expect Network.of(10, [main, NetworkPipe { upstream: 1, loss: 1 }], [:joint, :joint]) is none
}
