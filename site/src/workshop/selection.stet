// The part of the street that the workshop's fields are about.
import ../rules/faults { Thing }
import ../rules/layout { Course }

pub table Section | label: Literal {
  street          | "Street"
  pipes           | "Pipes"
  obstacles       | "Obstacles"
  supply          | "Supply"
  duck            | "Duck"
}

pub var section = Section.street
var pipe = 0
var obstacle = 0

pub fn reset() { (@section, @pipe, @obstacle) = (:street, 0, 0) }

// If the chosen pipe or obstacle has gone, the last one takes its place.
pub fn thing_in(course: Course) -> Thing? {
  match @section {
    :street => none
    :pipes => :pipe(min(@pipe, course.pipes.size - 1))
    :obstacles if course.obstacles.is_empty() => none
    :obstacles => :obstacle(min(@obstacle, course.obstacles.size - 1))
    :supply => :supply
    :duck => :duck
  }
}

pub fn select(thing: Thing) {
  match thing {
    :pipe(at) => (@section, @pipe) = (:pipes, at)
    :obstacle(at) => (@section, @obstacle) = (:obstacles, at)
    :supply => @section = :supply
    :duck => @section = :duck
  }
}

pub fn select_section(next: Section) { @section = next }
