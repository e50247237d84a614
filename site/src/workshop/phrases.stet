// What the workshop says, and how it reads a number.
import ../rules/edits { Field, Refusal, limit_of }
import ../rules/faults { Fault, Thing }
import ../rules/layout { Layout, longest_name, most_obstacles, most_pipes }
import ../rules/network { Fitting }
import ../rules/street { centimeters, meters }

pub table label(field: Field) -> Literal {
  :width                              => "Width"
  :supply                             => "Supply"
  :garage_height                      => "Garage"
  :par                                => "Par"
  :place(:obstacle(_))                => "Left side"
  :place(_)                           => "Place"
  :depth(_)                           => "Depth"
  :loss(_)                            => "Loss"
  :obstacle_width(_)                  => "Width"
  :duck_height or :obstacle_height(_) => "Height"
}

// Par is in seconds, and all the rest are centimeters that are shown as meters.
pub fn number(field: Field, value: Int) -> Text {
  if field == :par { "{value}" } else { "{meters(value)}" }
}

fn unit(field: Field) -> Literal {
  if field == :par { "s" } else { "m" }
}

pub fn range(field: Field) -> Text {
  limit = limit_of(field)
  "{number(field, limit.least)}–{number(field, limit.most)} {unit(field)}"
}

// Returns none for what's no number, or is only within the limits once it has been rounded.
pub fn read_number(field: Field, typed: Str) -> Int? {
  (value, limit) = (try typed.trim().to_float(), limit_of(field))
  if field == :par {
    return if value == value.round() { value.to_int() } else { none }
  }

  if meters(limit.least) <= value <= meters(limit.most) { centimeters(value) } else { none }
}

pub fn refusal(reason: Refusal) -> Text {
  match reason {
    :bad_name => "A name has to be 1–{longest_name} characters."
    :out_of_range(:par) => "Par has to be {range(:par)}, in whole seconds."
    :out_of_range(:garage_height) => "The garage has to be {range(:garage_height)} high."
    :out_of_range(field) => "{label(field)} has to be {range(field)}."
    :too_many_pipes => "A street has at most {most_pipes} pipes."
    :too_many_obstacles => "A street has at most {most_obstacles} obstacles."
    :first_pipe => "The first pipe stays."
  }
}

pub const fittings: List<(Fitting, Text)> = [
  (:hole(:open), "open hole"), (:hole(:blocked), "blocked hole"), (:crack, "crack"),
  (:valve(:open), "open valve"), (:valve(:shut), "shut valve"), (:joint, "joint"),
]

// A pipe goes by its marker, if it has one.
pub fn name(layout: Layout, thing: Thing) -> Text {
  course = layout.course
  match thing {
    :pipe(at) => match course.pipes[at].end {
      :joint => "The joint at {meters(course.pipes[at].x)} m"
      :valve(_) => "Valve {layout.street().label(at)}"
      else => layout.street().label(at)
    }
    :obstacle(at) => "The {course.obstacles[at].look.name} at {meters(course.obstacles[at].left)} m"
    :supply => "The supply"
    :duck => "The duck"
  }
}

// The same in the middle of a sentence.
fn mention(layout: Layout, thing: Thing) -> Text {
  name(layout, thing).replace("The ", "the ").replace("Valve", "valve")
}

pub fn fault(layout: Layout, wrong: Fault) -> Text {
  match wrong {
    :crowded(pipe, other) => {
      is_leftmost = layout.course.pipes[pipe].x <= layout.course.pipes[other].x
      (left, right) = if is_leftmost { (pipe, other) } else { (other, pipe) }
      "{name(layout, :pipe(left))} and {mention(layout, :pipe(right))} are under 3.5 m apart."
    }
    :near_obstacle(pipe, at) =>
      "{name(layout, :pipe(pipe))} is under 2 m from a side of {mention(layout, :obstacle(at))}."
    :near_garage(pipe) => "{name(layout, :pipe(pipe))} is under 2 m from the garage."
    :near_end(pipe) => "{name(layout, :pipe(pipe))} is under 2 m from the street's end."
    :overlap(at, other) =>
      "{name(layout, :obstacle(at))} overlaps {mention(layout, :obstacle(other))}."
    :overlaps_garage(at) => "{name(layout, :obstacle(at))} overlaps the garage."
    :outside(thing) => "{name(layout, thing)} lies outside the street."
    :no_start => "There's no starting jet."
    :low_start(pipe, height) =>
      "The starting jet, {name(layout, :pipe(pipe))}, is under 2 m high, at {meters(height)} m."
  }
}

test read_number {
  :supply, "12.9"   => 1290
  :supply, "25.004" => none
  :supply, ""       => none
  :supply, "NaN"    => none
  :loss(0), ".05"   => 5
  :loss(0), "0.057" => 6
  :par, "15"        => 15
  :par, "15.5"      => none
  :par, "1e99"      => none
}
