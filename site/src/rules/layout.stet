// A street as its maker has built it, faults and all. Lengths here are whole centimeters, so that
// limits and faults are exact.
import bytes { Bytes }
import json { Json }
import ./ground { Block }
import ./network { Fitting }
import ./street { Hour, Look, StreetObstacle, StreetPipe, Street, centimeters, meters }
import ./vector { xy }

pub const most_pipes = 12
pub const most_obstacles = 6
pub const longest_name = 24

// Par is in seconds. A place may be beyond the end of a narrow street, which is a fault.
pub table Limit   | least: Int | most: Int {
  width           | 3000       | 6000
  supply          | 500        | 2500
  garage_height   | 300        | 1600
  garage_width    | 800        | 950
  par             | 5          | 120
  place           | 0          | 6000
  depth           | 250        | 800
  loss            | 5          | 600
  obstacle_width  | 200        | 3000
  obstacle_height | 100        | 1600
  duck_height     | 50         | 2500
}

pub fn Limit.allows(self, value: Int) -> Bool { @least <= value <= @most }

// The first pipe comes from the supply, and its `from` is 0. `end` is the fitting, which keeps that
// name here because saved streets and links depend on it.
pub data Pipe { from: Size, x: Int, depth: Int, loss: Int, end: Fitting }

pub data Obstacle { look: Look, left: Int, width: Int, height: Int }

pub fn Obstacle.right(self) -> Int { @left + @width }

// All that makes a difference to a drive, and the par that its time is judged by.
pub data Course {
  width: Int,
  supply: Int,
  pump_x: Int,
  garage_width: Int,
  garage_height: Int,
  par: Int,
  duck_x: Int,
  duck_height: Int,
  pipes: List<Pipe>,
  obstacles: List<Obstacle>,
  // The pipe whose jet the car starts on.
  start: Size?,
}

pub fn Course.garage_left(self) -> Int { @width - @garage_width }

// Par moves nothing in the street, so a drive goes the same way whatever it is.
pub fn Course.drives_like(self, other: Course) -> Bool {
  claim result == any par: Int { other == Course { ..self, par } }

  Course { ..self, par: other.par } == other
}

pub fn Course.is_within_limits(self) -> Bool {
  Limit.width.allows(@width)
    and Limit.supply.allows(@supply)
    and Limit.place.allows(@pump_x)
    and Limit.garage_width.allows(@garage_width)
    and Limit.garage_height.allows(@garage_height)
    and Limit.par.allows(@par)
    and Limit.place.allows(@duck_x)
    and Limit.duck_height.allows(@duck_height)
    and 1 <= @pipes.size <= most_pipes
    and @pipes.all(pipe => pipe.is_within_limits())
    and branch_from_the_first(@pipes)
    and @obstacles.size <= most_obstacles
    and @obstacles.all(obstacle => obstacle.is_within_limits())
    and (@start is none or (@start is some(start) and start < @pipes.size))
}

pub fn Pipe.is_within_limits(self) -> Bool {
  Limit.place.allows(@x) and Limit.depth.allows(@depth) and Limit.loss.allows(@loss)
}

pub fn Obstacle.is_within_limits(self) -> Bool {
  Limit.place.allows(@left)
    and Limit.obstacle_width.allows(@width)
    and Limit.obstacle_height.allows(@height)
}

fn branch_from_the_first(pipes: [Pipe]) -> Bool {
  claim result == every at, pipe in pipes { pipe.from < max(at, 1) }

  for at, pipe in pipes {
    if pipe.from >= max(at, 1) { return false }
  }

  true
}

pub fn is_name(name: Str) -> Bool { not name.is_blank() and name.char_count() <= longest_name }

// No edit, saved text or link can make one that breaks a limit.
pub type Layout { pub readonly name: Text, pub readonly hour: Hour, pub readonly course: Course }
  claim is_name(@name) and @course.is_within_limits()

pub Layout is Bytes, Json

// These two return none if the street breaks a limit.
pub fn Layout.of(name: Str, hour: Hour, course: Course) -> Layout? {
  if is_name(name) and course.is_within_limits() { Layout { name, hour, course } } else { none }
}

pub fn Layout.copy_of(street: Street) -> Layout? {
  course = Course {
    width: centimeters(street.width),
    supply: street.supply,
    pump_x: centimeters(street.pump_x),
    garage_width: centimeters(street.garage.right - street.garage.left),
    garage_height: centimeters(street.garage.top),
    par: street.par_seconds,
    duck_x: centimeters(street.duck.x),
    duck_height: centimeters(street.duck.y),
    pipes: street.pipes.map(pipe_of),
    obstacles: street.obstacles.map(obstacle_of),
    start: street.start,
  }

  Layout.of(street.name, street.hour, course)
}

pub fn Layout.is_same_but_for_par(self, other: Layout) -> Bool {
  @name == other.name and @hour == other.hour and @course.drives_like(other.course)
}

fn pipe_of(pipe: StreetPipe) -> Pipe {
  (x, depth) = (centimeters(pipe.x), centimeters(pipe.depth))
  Pipe { from: pipe.from, x, depth, loss: pipe.loss, end: pipe.fitting }
}

fn obstacle_of(obstacle: StreetObstacle) -> Obstacle {
  Block { left, right, top } = obstacle.block
  Obstacle {
    look: obstacle.look,
    left: centimeters(left),
    width: centimeters(right - left),
    height: centimeters(top),
  }
}

// From here on it's a street like any other, so the same rules hold on it.
pub fn Layout.street(self) -> Street {
  course = @course
  Street {
    name: @name,
    tip: "Rescue the duck, and park on the roof.",
    hour: @hour,
    width: meters(course.width),
    pump_x: meters(course.pump_x),
    supply: course.supply,
    pipes: course.pipes.map(street_pipe_of),
    obstacles: course.obstacles.map(it => StreetObstacle {
      look: it.look,
      block: block(it.left, it.right(), it.height),
    }),
    garage: block(course.garage_left(), course.width, course.garage_height),
    start: course.start,
    duck: xy(meters(course.duck_x), meters(course.duck_height)),
    par_seconds: course.par,
    is_built: true,
  }
}

fn street_pipe_of(pipe: Pipe) -> StreetPipe {
  (x, depth) = (meters(pipe.x), meters(pipe.depth))
  StreetPipe { from: pipe.from, x, depth, loss: pipe.loss, fitting: pipe.end }
}

fn block(left: Int, right: Int, top: Int) -> Block {
  Block { left: meters(left), right: meters(right), top: meters(top) }
}
