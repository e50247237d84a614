// What's wrong with a street that's being built. It can be driven only if nothing is.
import ./layout { Course, Layout, Obstacle, Pipe }

// In centimeters.
const marker_spacing = 350
const wall_spacing = 200
const lowest_start = 200

// Something that has a place in the street. A pipe's is that of its end.
pub type Thing = pipe(Int) | obstacle(Int) | supply | duck

pub type Fault =
  | crowded(pipe: Int, other: Int)
  | near_obstacle(pipe: Int, obstacle: Int)
  | near_garage(pipe: Int)
  | near_end(pipe: Int)
  | overlap(obstacle: Int, other: Int)
  | overlaps_garage(obstacle: Int)
  | outside(Thing)
  | no_start
  | low_start(pipe: Int, height: Int)

pub spec fn is_sound(layout: Layout) -> Bool {
  course = layout.course
  course.pump_x <= course.width
    and course.duck_x <= course.width
    and (every at in 0..course.pipes.size { has_room(course, at) })
    and (every at in 0..course.obstacles.size { stands_clear(course, at) })
    and starts_afloat(layout)
}

spec fn has_room(course: Course, at: Int) -> Bool {
  require 0 <= at < course.pipes.size

  x = course.pipes[at].x
  if course.pipes[at].end == :joint { return x <= course.width }
  200 <= x <= course.width - course.garage_width - 200
    and (every other, pipe in course.pipes {
      other <= at or pipe.end == :joint or (pipe.x - x).abs() >= 350
    })
    and every it in course.obstacles {
      (it.left - x).abs() >= 200 and (it.left + it.width - x).abs() >= 200
    }
}

spec fn stands_clear(course: Course, at: Int) -> Bool {
  require 0 <= at < course.obstacles.size

  (left, right) =
    (course.obstacles[at].left, course.obstacles[at].left + course.obstacles[at].width)
  right <= course.width - course.garage_width and every other, it in course.obstacles {
    other <= at or right <= it.left or it.left + it.width <= left
  }
}

spec fn starts_afloat(layout: Layout) -> Bool {
  layout.course.start is some(start) and layout.street().network().height(start) >= 200
}

pub fn faults_in(layout: Layout) -> List<Fault> {
  claim result.is_empty() == is_sound(layout)

  course = layout.course
  var faults = List<Fault>()
  for at in 0..course.pipes.size { faults.append(pipe_faults(course, at)) }
  for at in 0..course.obstacles.size { faults.append(obstacle_faults(course, at)) }
  if course.pump_x > course.width { faults.push(:outside(:supply)) }
  if course.duck_x > course.width { faults.push(:outside(:duck)) }
  if start_fault(layout) is some(fault) { faults.push(fault) }
  faults
}

// Two pipes that crowd each other are a fault of the earlier one.
fn pipe_faults(course: Course, at: Int) -> List<Fault> {
  require course.is_within_limits(), 0 <= at < course.pipes.size
  claim result.is_empty() == has_room(course, at)

  pipe = course.pipes[at]
  if pipe.x > course.width { return [:outside(:pipe(at))] }
  if pipe.end == :joint { return [] }

  var faults = List<Fault>()
  for other in at + 1..course.pipes.size {
    if crowds(course.pipes[other], pipe.x) { faults.push(:crowded(at, other)) }
  }

  for number, obstacle in course.obstacles {
    if is_by_side(obstacle, pipe.x) { faults.push(:near_obstacle(at, number)) }
  }

  if pipe.x < wall_spacing { faults.push(:near_end(at)) }
  if pipe.x > course.garage_left() - wall_spacing { faults.push(:near_garage(at)) }
  faults
}

fn crowds(pipe: Pipe, x: Int) -> Bool { pipe.end != :joint and (pipe.x - x).abs() < marker_spacing }

fn is_by_side(obstacle: Obstacle, x: Int) -> Bool {
  min((obstacle.left - x).abs(), (obstacle.right() - x).abs()) < wall_spacing
}

fn obstacle_faults(course: Course, at: Int) -> List<Fault> {
  require course.is_within_limits(), 0 <= at < course.obstacles.size
  claim result.is_empty() == stands_clear(course, at)

  obstacle = course.obstacles[at]
  var faults = List<Fault>()
  for other in at + 1..course.obstacles.size {
    next = course.obstacles[other]
    if obstacle.left < next.right() and next.left < obstacle.right() {
      faults.push(:overlap(at, other))
    }
  }

  if obstacle.left < course.width and obstacle.right() > course.garage_left() {
    faults.push(:overlaps_garage(at))
  }

  if obstacle.right() > course.width { faults.push(:outside(:obstacle(at))) }
  faults
}

fn start_fault(layout: Layout) -> Fault? {
  claim (result is none) == starts_afloat(layout)

  start = layout.course.start else return :no_start
  height = layout.street().network().height(start)
  if height >= lowest_start { return none }
  if layout.course.pipes[start].end is :hole(_) { :low_start(start, height) } else { :no_start }
}

// What to point out to the maker.
pub fn culprits(fault: Fault) -> List<Thing> {
  match fault {
    :crowded(pipe, other) => [:pipe(pipe), :pipe(other)]
    :near_obstacle(pipe, obstacle) => [:pipe(pipe), :obstacle(obstacle)]
    :near_garage(pipe) | :near_end(pipe) | :low_start(pipe, _) => [:pipe(pipe)]
    :overlap(obstacle, other) => [:obstacle(obstacle), :obstacle(other)]
    :overlaps_garage(obstacle) => [:obstacle(obstacle)]
    :outside(thing) => [thing]
    :no_start => []
  }
}
