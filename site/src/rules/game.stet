// One attempt at a street: the car, the pipes, and what each does to the other.
import ./car { Car, Controls, gravity }
import ./ground { Block, Touch }
import ./network { Network, is_cut_off, is_weak, jet_height }
import ./street { Street, meters }
import ./vector { Vector, xy }
import ./water { Hit, Jet }

part game_model

// The game moves in equal ticks, so that it plays the same on every screen.
pub const ticks_a_second = 120
const tick_seconds = 1.0 / F64(ticks_a_second)

// How long the car has to keep still on something, and how near its middle.
pub const settling_ticks = 84
const settling_reach = 1.15
const leaving_reach = 2.0
pub const parking_reach = 2.2
const resting_speed = 0.8

// A fall of about three and a half meters is a hard landing.
pub const hard_speed = 7.2
const shock_reach = 2.4
const bump_speed = 2.0

const duck_reach = 1.7

// Something that the car can settle on.
pub type Spot = fitting(Int) | bay

pub type Event =
  | bumped(speed: F64)
  | blocked(pipe: Int)
  | turned(pipe: Int)
  | burst(pipe: Int)
  | found_duck
  | parked

pub type Game {
  pub readonly street: Street,
  pub readonly network: Network,
  pub readonly car: Car,
  // What the car is resting on, and for how long it has been.
  pub readonly spot: Spot? = none,
  pub readonly rested_ticks: Int = 0,
  // The valve that the car has just turned. It has to go away before it can turn that one back.
  turned_valve: Int? = none,
  // The clock starts when the driver first does something.
  pub readonly ticks: Int = 0,
  // How long the clock has run since water last hit the car.
  pub readonly dry_ticks: Int = 0,
  pub readonly has_duck: Bool = false,
  pub readonly is_parked: Bool = false,
}
  claim @street.owns(@network)
  claim if @turned_valve is some(pipe) {
    0 <= pipe < @network.pipes.size and @network.fittings[pipe] is :valve(_)
  }

  // A car that's resting on something is hardly moving.
  claim if @spot is not none and not @is_parked { @car.velocity.length() < resting_speed }

  // The car only ever starts to settle on an open hole or a valve.
  claim if @spot is some(:fitting(pipe)) and @rested_ticks < settling_ticks {
    0 <= pipe < @network.pipes.size and @network.fittings[pipe] is :hole(:open) | :valve(_)
  }

pub fn Game.new(take street: Street) -> Game {
  claim identical(result.street, old street) and result.network == (old street).network()

  network = street.network()
  car = starting_car(street, network) else panic("a street with no starting jet can't be driven")
  Game { street, network, car }
}

pub fn starting_car(street: Street, network: Network) -> Car? {
  jet = jet_of(street, network, try street.start)
  Car { position: xy(jet.x, jet.top - 0.6) }
}

// No height is ever stored. Whatever needs a jet asks the network for it here.
pub fn jet_of(street: Street, network: Network, pipe: Int) -> Jet {
  claim identical(result.top, result.base + meters(network.height(pipe)))
  claim result.pipe == pipe and identical(xy(result.x, result.base), street.mouth(pipe))

  mouth = street.mouth(pipe)
  Jet { pipe, x: mouth.x, base: mouth.y, top: mouth.y + meters(network.height(pipe)) }
}

pub fn jets_of(street: Street, network: Network) -> List<Jet> {
  claim every jet in result {
    0 <= jet.pipe < network.pipes.size
      and network.height(jet.pipe) > 0
      and identical(jet, jet_of(street, network, jet.pipe))
  }

  // Every jet that the network throws is there, and only once.
  claim every pipe in 0..network.pipes.size {
    result.count(jet => jet.pipe == pipe) == Int(network.height(pipe) > 0)
  }

  var jets = List<Jet>()
  for pipe in 0..network.pipes.size {
    if network.height(pipe) > 0 { jets.push(jet_of(street, network, pipe)) }
  }

  jets
}

pub fn Game.jets(self) -> List<Jet> { jets_of(@street, @network) }

pub fn Game.hits(self) -> List<Hit> {
  // Whatever hits the car is a jet that the network is throwing right now.
  claim every hit in result {
    0 <= hit.jet.pipe < @network.pipes.size
      and @network.height(hit.jet.pipe) > 0
      and water.is_in_jet(hit.point, jet_of(@street, @network, hit.jet.pipe))
      and water.is_on_outline(hit.point, @car.outline())
  }

  // Every stream that reaches the car hits it.
  claim identical(result, water.all_hits(@car.outline(), jets_of(@street, @network)))

  water.find_hits(@car.outline(), @jets())
}

pub fn Game.tick(edit self, asked: Controls) -> List<Event> {
  // A hole stays a hole, and the pipes and their supply never change.
  claim identical(@street, old @street)
  claim @network.supply == old @network.supply and @network.pipes == old @network.pipes
  claim every pipe, fitting in old @network.fittings {
    if fitting is :hole(_) { @network.fittings[pipe] is :hole(_) }
  }

  // Once the car is parked, the result stands.
  claim if old @is_parked {
    @is_parked and @ticks == old @ticks and @has_duck == old @has_duck
  }

  // The jets have no say in where the car goes, except through their hits.
  spec motion = (old self).next_motion(asked)
  claim identical(@car, motion.car)

  // A car that nothing hits or touches falls freely, however near it is to a jet.
  claim if (old self).hits().is_empty() and not motion.touch.is_touching {
    falls_freely(old @car, @car)
  }

  // Nothing that the driver does against a wall works a corner of the car too deep into it.
  claim if motion.touch.is_touching and not ground.is_sunk((old @car).outline(), @street.blocks()) {
    not ground.is_sunk(@car.outline(), @street.blocks())
  }

  // A crack or a plug opens when the car lands hard beside it, and at no other time.
  spec is_playing = not old @is_parked
  claim every pipe, was in old @network.fittings {
    if is_weak(was) {
      is_opened = is_playing and lands_hard_by(@street.mouth(pipe), motion)
      @network.fittings[pipe] == if is_opened { :hole(:open) } else { was }
    }
  }

  // A hole is blocked, or a valve turned, when the car has settled on it, and at no other time.
  claim every pipe, was in old @network.fittings {
    if not is_weak(was) {
      is_pressed = is_playing and @has_just_settled_on(:fitting(pipe))
      @network.fittings[pipe] == if is_pressed { network.pressed(was) } else { was }
    }
  }

  claim if is_playing { @is_parked == @has_just_settled_on(:bay) }

  // To settle is to rest on one spot, tick after tick.
  claim if is_playing and @spot is some(spot) {
    @rests_on(spot, motion.touch)
      and @rested_ticks == if old @spot == spot { old @rested_ticks + 1 } else { 0 }
  }

  // No rest goes uncounted, except on a valve that the car hasn't left since it turned it.
  claim if is_playing and @spot is none { not @rests_on_anything(motion.touch) }
  claim if is_playing and @turned_valve is some(pipe) {
    @has_just_settled_on(:fitting(pipe)) or (old @turned_valve == pipe and not @has_left(pipe))
  }

  // A valve that has been turned isn't turned back until the car has left it.
  claim every pipe, was in old @network.fittings {
    if is_playing and was is :valve(_) and @has_just_settled_on(:fitting(pipe)) {
      @turned_valve == pipe
    }
  }

  claim if is_playing and old @turned_valve is some(pipe) and not @has_left(pipe) {
    @spot != :fitting(pipe) and (@turned_valve == pipe or @rested_ticks == settling_ticks)
  }

  // Nothing that the car does in the air changes the pipes.
  claim if not motion.touch.is_touching { @network.fittings == old @network.fittings }

  // Settling on a leak makes every other jet rise, and opening one makes every other jet fall.
  claim if is_playing and @spot is some(:fitting(pipe)) {
    if @rested_ticks == settling_ticks and (old @network).is_leaking(pipe) {
      others_rise(old @network, @network, pipe)
    }
  }

  claim if has_new_leak(old @network, @network) { others_fall(old @network, @network) }

  // The page saves a result when it hears that the car has parked.
  claim result.has(:parked) == (@is_parked and is_playing)

  @tick_among(@jets(), asked)
}

// A tick, for a caller that has the jets already. Working them out is most of a tick's cost.
pub fn Game.tick_among(edit self, jets: [Jet], asked: Controls) -> List<Event> {
  proved require identical(jets, jets_of(@street, @network))
  claim identical(@street, old @street)

  var events = List<Event>()
  hits = water.find_hits(@car.outline(), jets)
  controls = if @is_parked { Controls {} } else { asked }
  Motion { car, touch } = moved(@car, hits, @street.blocks(), controls)
  @car = car
  if @is_parked { return events }
  if @ticks > 0 or controls != Controls {} { @ticks += 1 }
  @dry_ticks = if @ticks > 0 and hits.is_empty() { @dry_ticks + 1 } else { 0 }

  if touch.landing_speed >= bump_speed { events.push(:bumped(touch.landing_speed)) }
  strike_road(edit @network, @street, @car.position.x, touch, edit events)
  last_spot = @spot.take()
  @settle(last_spot, touch, edit events)
  if not @has_duck and (@car.position - @street.duck).length() < duck_reach {
    @has_duck = true
    events.push(:found_duck)
  }

  events
}

// The car after one tick, and what it touched on the way.
data Motion { car: Car, touch: Touch }

// This is given the hits and not the jets, so water that misses the car can't move it.
fn moved(take car: Car, hits: [Hit], blocks: [Block], controls: Controls) -> Motion {
  claim if hits.is_empty() and not result.touch.is_touching { falls_freely(old car, result.car) }

  // A car at rest can't land hard, so no tick both bursts a hole and finishes settling.
  claim if (old car).velocity.length() < resting_speed { not is_hard(result.touch) }

  // All of the hits push, for the whole tick.
  claim water.push.calls.size == 1
  claim before water.push(_, pushing, seconds) {
    identical(pushing, hits) and seconds == tick_seconds
  }

  before = copy car
  car.obey(controls, tick_seconds)
  water.push(edit car, hits, tick_seconds)
  car.fly(tick_seconds)
  touch = ground.collide(edit car, blocks, controls)
  if touch.is_touching { ground.hold_back(edit car, before, blocks) }
  ground.roll(edit car, touch, controls, tick_seconds)
  Motion { car, touch }
}

// A hard landing bursts the cracks around it, and knocks the plugs out of blocked holes.
fn strike_road(
  edit network: Network,
  street: Street,
  x: F64,
  touch: Touch,
  edit events: List<Event>,
) {
  claim network.supply == old network.supply and network.pipes == old network.pipes
  claim if not (touch.landing_speed >= hard_speed) { identical(network, old network) }
  claim every pipe, fitting in old network.fittings {
    is_opened =
      is_weak(fitting) and is_hard(touch) and stands_by(street.mouth(pipe), x, touch, shock_reach)
    network.fittings[pipe] == if is_opened { :hole(:open) } else { fitting }
  }

  claim if has_new_leak(old network, network) { others_fall(old network, network) }

  if not (touch.landing_speed >= hard_speed) { return }
  for pipe in 0..network.pipes.size {
    // One landing can open several holes, and none of them gives back what another took.
    invariant every other, was in old network.fittings {
      if was == :hole(:open) { jet_height(network, other) <= jet_height(old network, other) }
    }

    can_open = network.fittings[pipe] is :crack | :hole(:blocked)
    if can_open and is_near(street.mouth(pipe), xy(x, touch.floor), shock_reach) {
      network.strike(pipe)
      events.push(:burst(pipe))
    }
  }
}

fn is_near(mouth: Vector, foot: Vector, reach: F64) -> Bool {
  (mouth.x - foot.x).abs() <= reach and mouth.y == foot.y
}

fn Game.settle(edit self, last_spot: Spot?, touch: Touch, edit events: List<Event>) {
  if @turned_valve is some(pipe)
      and (@street.mouth(pipe) - @car.position).length() > leaving_reach {
    @turned_valve = none
  }

  spot = @spot_under(touch)
  @rested_ticks = if spot is not none and spot == last_spot { @rested_ticks + 1 } else { 0 }
  @spot = spot
  if @rested_ticks != settling_ticks { return }

  match spot {
    some(:fitting(pipe)) => {
      is_valve = @network.fittings[pipe] is :valve(_)
      if is_valve { @turned_valve = pipe }
      events.push(if is_valve { :turned(pipe) } else { :blocked(pipe) })
      @network.press(pipe)
    }
    some(:bay) => {
      @is_parked = true
      events.push(:parked)
    }
    none => {}
  }
}

fn Game.spot_under(self, touch: Touch) -> Spot? {
  if not (touch.wheels > 0 and @car.is_upright() and @car.velocity.length() < resting_speed) {
    return none
  }

  foot = xy(@car.position.x, touch.floor)
  if is_near(@street.bay(), foot, parking_reach) { return :bay }
  for pipe, fitting in @network.fittings {
    is_pressable = fitting is :hole(:open) | :valve(_) and @turned_valve != pipe
    if is_pressable and is_near(@street.mouth(pipe), foot, settling_reach) { return :fitting(pipe) }
  }

  none
}
