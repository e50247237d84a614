// A street as it's laid out before anything has happened to it.
import ./ground { Block }
import ./network { Fitting, Network, Pipe }
import ./vector { Vector }

// A pipe in its place. It leaves the end of the pipe that it branches `from`, drops or rises to its
// `depth`, and runs along to `x`. Its fitting comes out at the surface above that.
pub data Run {
  from: Size,
  x: F64,
  depth: F64,
  // In centimeters for each leak, as in the network.
  loss: Size,
  fitting: Fitting = :hole(:open),
}

pub type Look = terrace | hedge | kiosk | van | shop
pub data Prop { look: Look, block: Block }

pub type Hour = morning | noon | evening | night

pub data Street {
  name: Text,
  tip: Text,
  hour: Hour,
  width: F64,
  // Where the main comes in, and how many centimeters it could lift water.
  pump_x: F64,
  supply: Size,
  runs: List<Run>,
  props: List<Prop> = [],
  // The building that has the parking space on its roof.
  garage: Block,
  // The run whose jet has lifted the car. A street that's being built may have none.
  start: Size?,
  duck: Vector,
  par_seconds: Int,
}

// The ends of the street are walls that no jet could clear.
const wall_height = 1000.0

pub fn Street.blocks(self) -> List<Block> {
  claim any block in result { identical(block, @garage) }
  claim every prop in @props {
    any block in result { identical(block, prop.block) }
  }

  var blocks: List<Block> = [
    Block { left: -10.0, right: @width + 10.0, top: 0.0 },
    Block { left: -10.0, right: 0.0, top: wall_height },
    Block { left: @width, right: @width + 10.0, top: wall_height },
    @garage,
  ]
  for prop in @props { blocks.push(prop.block) }
  blocks
}

// The height of whatever a car would stand on at `x`.
pub fn Street.surface(self, x: F64) -> F64 {
  var top = if @garage.left <= x <= @garage.right { @garage.top } else { 0.0 }
  for prop in @props {
    if prop.block.left <= x <= prop.block.right { top = max(top, prop.block.top) }
  }

  top
}

// Where a run's fitting comes out.
pub fn Street.mouth(self, pipe: Int) -> Vector {
  x = @runs[pipe].x
  Vector { x, y: @surface(x) }
}

// The middle of the parking space.
pub fn Street.bay(self) -> Vector {
  Vector { x: (@garage.left + @garage.right) / 2.0, y: @garage.top }
}

// Whether a network is this street's, whatever has since been blocked, burst or turned.
pub spec fn Street.owns(self, network: Network) -> Bool {
  network.supply == @supply and network.pipes.size == @runs.size and every at, run in @runs {
    (pipe, fitting) = (network.pipes[at], network.fittings[at])
    pipe.upstream == run.from
      and pipe.loss == run.loss
      and (fitting == :joint) == (run.fitting == :joint)
      and (fitting is :valve(_)) == (run.fitting is :valve(_))
  }
}

pub fn Street.network(self) -> Network {
  claim @owns(result)
  claim every at, run in @runs { result.fittings[at] == run.fitting }

  pipes = @runs.map(run => {
    elevation = (@surface(run.x) * 100.0).round().to_int_clamped(0, 100_000)
    Pipe { upstream: run.from, loss: run.loss, elevation }
  })

  Network.of(@supply, pipes, @runs.map(run => run.fitting))
    else panic("a street's pipes have to branch out from its first one")
}

// Holes and cracks are lettered from left to right, and valves are numbered.
pub fn Street.label(self, pipe: Int) -> Text {
  is_valve = @runs[pipe].fitting is :valve(_)
  var before = 0
  for at, other in @runs {
    // In a street that's being built, two may be in one place.
    is_earlier = other.x < @runs[pipe].x or (other.x == @runs[pipe].x and at < pipe)
    if is_earlier and other.fitting != :joint and (other.fitting is :valve(_)) == is_valve {
      before += 1
    }
  }

  if is_valve { "{before + 1}" } else { "{Char(u8(65 + before))}" }
}

// The runs that have a hole, a crack or a valve, from left to right.
pub fn Street.landmarks(self) -> List<Int> {
  claim is_permutation(
    result,
    range_list(0, @runs.size).filter(pipe => @runs[pipe].fitting != :joint),
  )

  List
    .filled_by(@runs.size, pipe => pipe)
    .filter(pipe => @runs[pipe].fitting != :joint)
    .sorted_by(pipe => @runs[pipe].x.ordered_bits())
}

pub fn meters(centimeters: Int) -> F64 {
  claim if 0 <= centimeters <= 100_000 { (result * 100.0 - F64(centimeters)).abs() <= 1e-9 }

  F64(centimeters) / 100.0
}

pub fn centimeters(length: F64) -> Int { (length * 100.0).round().to_int_clamped() }
