// The parts of the workshop's picture that can be dragged, and what dragging each one does.
import ../draw/area { Area, around }
import ../draw/pipes
import ../draw/scene
import ../rules/edits { Field, edited, limit_of, value_of }
import ../rules/faults { Thing }
import ../rules/layout { Course, Layout }
import ../rules/street { Street }
import ../rules/vector { Vector, xy }

// A drag goes in steps of this many centimeters.
const step = 10

// A pipe is held by its end or its marker, and an obstacle by its body or its top right corner.
pub type Grip = end(Int) | marker(Int) | body(Int) | corner(Int) | supply | duck

pub table thing_of(grip: Grip) -> Thing {
  :end(at) or :marker(at)  => :pipe(at)
  :body(at) or :corner(at) => :obstacle(at)
  :supply                  => :supply
  :duck                    => :duck
}

// Only the obstacle that's selected can be sized by its corner.
pub fn grips_of(street: Street, selected: Thing?) -> List<Grip> {
  var grips: List<Grip> = [:duck, :supply]
  for at in 0..street.pipes.size { grips.push(:end(at)) }
  for at in street.landmarks() { grips.push(:marker(at)) }
  for at in 0..street.obstacles.size { grips.push(:body(at)) }
  if selected is some(:obstacle(at)) { grips.push(:corner(at)) }
  grips
}

pub fn area_of(street: Street, grip: Grip) -> Area {
  match grip {
    :end(at) => around(pipes.end_of(street, at), xy(1.3, 1.3))
    :marker(at) => pipes.marker_area(street, at)
    :body(at) => {
      block = street.obstacles[at].block
      Area { left: block.left, right: block.right, bottom: 0.0, top: block.top }
    }
    :corner(at) =>
      around(xy(street.obstacles[at].block.right, street.obstacles[at].block.top), Vector {})
    :supply => around(xy(street.pump_x, -street.pipes[0].depth), xy(2.4, 2.4))
    :duck => scene.duck_area(street.duck)
  }
}

// What a press takes hold of. Anything small is made `finger` meters across for this.
pub fn grip_at(street: Street, selected: Thing?, point: Vector, finger: F64) -> Grip? {
  grips_of(street, selected)
    .filter(grip => {
      area = area_of(street, grip)
      area.overlaps(around(point, Vector {}))
        or around(area.center(), xy(finger, finger)).overlaps(around(point, Vector {}))
    })
    .min_by(grip => {
      // An obstacle is behind the rest. Of two things in one place, the selected one comes first.
      distance = (area_of(street, grip).center() - point).length()
      (grip is :body(_), distance.ordered_bits(), selected != thing_of(grip))
    })
}

// The street after a grip has been moved by `offset`, or as far that way as it can go.
pub fn dragged(layout: Layout, grip: Grip, offset: Vector) -> Layout {
  match grip {
    :end(at) => moved(moved(layout, :place(:pipe(at)), offset.x), :depth(at), -offset.y)
    :corner(at) =>
      moved(moved(layout, :obstacle_width(at), offset.x), :obstacle_height(at), offset.y)
    :duck => moved(moved(layout, :place(:duck), offset.x), :duck_height, offset.y)
    :marker(_) | :body(_) | :supply => moved(layout, :place(thing_of(grip)), offset.x)
  }
}

fn moved(layout: Layout, field: Field, distance: F64) -> Layout {
  (was, limit) = (value_of(layout.course, field), limit_of(field))
  wanted = was + step * (distance * 100.0 / F64(step)).round().to_int_clamped(-1000, 1000)

  // A drag doesn't take anything out of the street, or further out of it.
  most = min(limit.most, max(was, room_for(layout.course, field)))
  edited(layout, :set(field, wanted.clamp(limit.least, most))) catch _ {
    panic("a drag stops at the limits")
  }
}

fn room_for(course: Course, field: Field) -> Int {
  match field {
    :place(:obstacle(at)) => course.width - course.obstacles[at].width
    :obstacle_width(at) => course.width - course.obstacles[at].left
    :place(_) => course.width
    else => limit_of(field).most
  }
}
