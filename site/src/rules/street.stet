// A street as it's laid out before anything has happened to it.
import ./ground { Block }
import ./network { Fitting, Network, NetworkPipe }
import ./vector { Vector }

// A pipe in its place, in meters. It leaves the end of the pipe that it branches `from`, drops or
// rises to its `depth`, and goes along to `x`. Its fitting comes out at the surface above that.
pub data StreetPipe {
  from: Size,
  x: F64,
  depth: F64,
  // In centimeters for each leak, as in the network.
  loss: Size,
  fitting: Fitting = :hole(:open),
}

pub type Look = terrace | hedge | kiosk | van | shop
pub data StreetObstacle { look: Look, block: Block }

pub type Hour = morning | noon | evening | night

pub data Street {
  name: Text,
  tip: Text,
  hour: Hour,
  width: F64,
  // Where the main comes in, and how many centimeters it could lift water.
  pump_x: F64,
  supply: Size,
  pipes: List<StreetPipe>,
  obstacles: List<StreetObstacle> = [],
  // The building that has the parking space on its roof.
  garage: Block,
  // The pipe whose jet has lifted the car. A street that's being built may have none.
  start: Size?,
  duck: Vector,
  par_seconds: Int,
  // Whether a player built it, and so it may have traps that none of the eight has.
  is_built: Bool = false,
}

// The ends of the street are walls that no jet could clear.
const wall_height = 1000.0

pub fn Street.blocks(self) -> List<Block> {
  claim any block in result { identical(block, @garage) }
  claim every obstacle in @obstacles {
    any block in result { identical(block, obstacle.block) }
  }

  var blocks: List<Block> = [
    Block { left: -10.0, right: @width + 10.0, top: 0.0 },
    Block { left: -10.0, right: 0.0, top: wall_height },
    Block { left: @width, right: @width + 10.0, top: wall_height },
    @garage,
  ]
  for obstacle in @obstacles { blocks.push(obstacle.block) }
  blocks
}

// The height of whatever a car would stand on at `x`.
pub fn Street.surface(self, x: F64) -> F64 {
  var top = if @garage.left <= x <= @garage.right { @garage.top } else { 0.0 }
  for obstacle in @obstacles {
    if obstacle.block.left <= x <= obstacle.block.right { top = max(top, obstacle.block.top) }
  }

  top
}

// Where a pipe's fitting comes out.
pub fn Street.mouth(self, pipe: Int) -> Vector {
  x = @pipes[pipe].x
  Vector { x, y: @surface(x) }
}

// The middle of the parking space.
pub fn Street.bay(self) -> Vector {
  Vector { x: (@garage.left + @garage.right) / 2.0, y: @garage.top }
}

// Whether a network is this street's, whatever has since been blocked, burst or turned.
pub spec fn Street.owns(self, network: Network) -> Bool {
  network.supply == @supply and network.pipes.size == @pipes.size and every at, pipe in @pipes {
    fitting = network.fittings[at]
    network.pipes[at].upstream == pipe.from
      and network.pipes[at].loss == pipe.loss
      and (fitting == :joint) == (pipe.fitting == :joint)
      and (fitting is :valve(_)) == (pipe.fitting is :valve(_))
  }
}

pub fn Street.network(self) -> Network {
  claim @owns(result)
  claim every at, pipe in @pipes { result.fittings[at] == pipe.fitting }

  pipes = @pipes.map(pipe => {
    elevation = (@surface(pipe.x) * 100.0).round().to_int_clamped(0, 100_000)
    NetworkPipe { upstream: pipe.from, loss: pipe.loss, elevation }
  })

  Network.of(@supply, pipes, @pipes.map(pipe => pipe.fitting))
    else panic("a street's pipes have to branch out from its first one")
}

// Holes and cracks are lettered from left to right, and valves are numbered.
pub fn Street.label(self, pipe: Int) -> Text {
  is_valve = @pipes[pipe].fitting is :valve(_)
  var before = 0
  for at, other in @pipes {
    // In a street that's being built, two may be in one place.
    is_earlier = other.x < @pipes[pipe].x or (other.x == @pipes[pipe].x and at < pipe)
    if is_earlier and other.fitting != :joint and (other.fitting is :valve(_)) == is_valve {
      before += 1
    }
  }

  if is_valve { "{before + 1}" } else { "{Char(u8(65 + before))}" }
}

// The pipes that have a hole, a crack or a valve, from left to right.
pub fn Street.landmarks(self) -> List<Int> {
  claim is_permutation(
    result,
    range_list(0, @pipes.size).filter(pipe => @pipes[pipe].fitting != :joint),
  )

  List
    .filled_by(@pipes.size, pipe => pipe)
    .filter(pipe => @pipes[pipe].fitting != :joint)
    .sorted_by(pipe => @pipes[pipe].x.ordered_bits())
}

pub fn meters(centimeters: Int) -> F64 {
  claim if 0 <= centimeters <= 100_000 { (result * 100.0 - F64(centimeters)).abs() <= 1e-9 }

  F64(centimeters) / 100.0
}

pub fn centimeters(length: F64) -> Int { (length * 100.0).round().to_int_clamped() }
