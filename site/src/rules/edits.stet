// The changes that a maker can ask for.
import unicode
import ./faults { Thing, faults_in }
import ./layout { Course, Layout, Limit, Obstacle, Pipe, is_name, most_obstacles, most_pipes }
import ./network { Fitting }
import ./street { Hour, Look }

// A number that can be typed or dragged. An obstacle's place is that of its left side.
pub type Field =
  | width
  | supply
  | garage_height
  | par
  | place(Thing)
  | duck_height
  | depth(pipe: Int)
  | loss(pipe: Int)
  | obstacle_width(Int)
  | obstacle_height(Int)

pub type Edit =
  | rename(Text)
  | set_hour(Hour)
  | set(Field, Int)
  | set_fitting(pipe: Int, fitting: Fitting)
  | start_on(pipe: Size)
  | add_pipe(from: Size)
  | remove_pipe(Int)
  | add_obstacle(look: Look, near: Int)
  | remove_obstacle(Int)

pub type Refusal = bad_name | out_of_range(Field) | too_many_pipes | too_many_obstacles | first_pipe

pub table limit_of(field: Field) -> Limit {
  :width              => :width
  :supply             => :supply
  :garage_height      => :garage_height
  :par                => :par
  :place(_)           => :place
  :duck_height        => :duck_height
  :depth(_)           => :depth
  :loss(_)            => :loss
  :obstacle_width(_)  => :obstacle_width
  :obstacle_height(_) => :obstacle_height
}

pub fn value_of(course: Course, field: Field) -> Int {
  match field {
    :width => course.width
    :supply => course.supply
    :garage_height => course.garage_height
    :par => course.par
    :place(:pipe(at)) => course.pipes[at].x
    :place(:obstacle(at)) => course.obstacles[at].left
    :place(:supply) => course.pump_x
    :place(:duck) => course.duck_x
    :duck_height => course.duck_height
    :depth(at) => course.pipes[at].depth
    :loss(at) => course.pipes[at].loss
    :obstacle_width(at) => course.obstacles[at].width
    :obstacle_height(at) => course.obstacles[at].height
  }
}

fn set(edit course: Course, field: Field, value: Int) {
  claim succeeds == limit_of(field).allows(value)
  claim if succeeds { value_of(course, field) == value }

  if not limit_of(field).allows(value) { fail Refusal.out_of_range(field) }
  match field {
    :width => course.width = value
    :supply => course.supply = value
    :garage_height => course.garage_height = value
    :par => course.par = value
    :place(:pipe(at)) => course.pipes[at].x = value
    :place(:obstacle(at)) => course.obstacles[at].left = value
    :place(:supply) => course.pump_x = value
    :place(:duck) => course.duck_x = value
    :duck_height => course.duck_height = value
    :depth(at) => course.pipes[at].depth = value
    :loss(at) => course.pipes[at].loss = value
    :obstacle_width(at) => course.obstacles[at].width = value
    :obstacle_height(at) => course.obstacles[at].height = value
  }
}

pub fn edited(layout: Layout, change: Edit) -> Layout {
  var name = layout.name, hour = layout.hour, course = layout.course
  match change {
    :rename(typed) => {
      name = unicode.trim(typed)
      if not is_name(name) { fail Refusal.bad_name }
    }
    :set_hour(next) => hour = next
    :set(field, value) => set(edit course, field, value)
    :set_fitting(pipe, fitting) => course.pipes[pipe].end = fitting
    :start_on(pipe) => course.start = pipe
    :add_pipe(from) => return with_pipe(layout, from)
    :remove_pipe(pipe) => return without_pipe(layout, pipe)
    :add_obstacle(look, near) => return with_obstacle(layout, look, near)
    :remove_obstacle(at) => _ = course.obstacles.remove(at)
  }

  Layout.of(name, hour, course) else panic("each edit keeps to the limits")
}

fn with_course(layout: Layout, course: Course) -> Layout {
  Layout.of(layout.name, layout.hour, course) else panic("each edit keeps to the limits")
}

fn without_pipe(layout: Layout, removed: Int) -> Layout {
  if removed == 0 { fail Refusal.first_pipe }
  network = layout.street().network()
  var pipes = List<Pipe>(), numbers = List<Size?>()
  for at, pipe in layout.course.pipes {
    if network.feeds(removed, at) {
      numbers.push(none)
      continue
    }

    numbers.push(pipes.size)
    from = numbers[pipe.from] else panic("what feeds a pipe that stays also stays")
    pipes.push(Pipe { ..pipe, from })
  }

  start = if layout.course.start is some(pipe) { numbers[pipe] } else { none }
  with_course(layout, Course { ..layout.course, pipes, start })
}

// Something new goes where it makes the fewest faults, and then as near as it can to `near`.
fn at_best_place(layout: Layout, near: Int, add: fn(edit Course, Int)) -> Layout {
  List
      .filled_by(layout.course.garage_left() / 50, step => step * 50)
      .sorted_by(x => (x - near).abs())
      .map(x => {
        var course = layout.course
        add(edit course, x)
        with_course(layout, course)
      })
      .min_by(it => faults_in(it).size)
    else panic("a street is wider than its garage")
}

fn with_pipe(layout: Layout, from: Size) -> Layout {
  if layout.course.pipes.size >= most_pipes { fail Refusal.too_many_pipes }
  at_best_place(layout, layout.course.pipes[from].x, (course, x) => {
    depth = clear_depth(course, course.pipes[from], x)
    course.pipes.push(Pipe { from, x, depth, loss: 20, end: :hole(:open) })
  })
}

// A depth at which a new pipe can run from the end of `parent` to `x`, hidden by no other.
fn clear_depth(course: Course, parent: Pipe, x: Int) -> Int {
  (left, right) = (min(parent.x, x), max(parent.x, x))
  var depth = parent.depth
  for at, pipe in course.pipes {
    start = if at == 0 { course.pump_x } else { course.pipes[pipe.from].x }
    if min(start, pipe.x) < right and left < max(start, pipe.x) {
      depth = max(depth, pipe.depth + 100)
    }
  }

  min(depth, Limit.depth.most)
}

table usual_size(look: Look) -> (Int, Int) {
  :terrace => (600, 200)
  :hedge   => (200, 160)
  :kiosk   => (300, 320)
  :van     => (400, 280)
  :shop    => (500, 560)
}

fn with_obstacle(layout: Layout, look: Look, near: Int) -> Layout {
  if layout.course.obstacles.size >= most_obstacles { fail Refusal.too_many_obstacles }
  (width, height) = usual_size(look)
  at_best_place(layout, near - width / 2, (course, left) => {
    course.obstacles.push(Obstacle { look, left, width, height })
  })
}
