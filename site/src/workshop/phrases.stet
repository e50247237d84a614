// What the workshop says, and how it reads a number.
import ../rules/edits { Field, Refusal, limit_of }
import ../rules/layout { longest_name, most_obstacles, most_pipes }
import ../rules/street { centimeters, meters }

pub table label(field: Field) -> Literal {
  :width                              => "Width"
  :supply                             => "Supply"
  :garage_height                      => "Garage"
  :par                                => "Par"
  :place(:obstacle(_))                => "Left side"
  :place(_)                           => "Place"
  :depth(_)                           => "Depth"
  :loss(_)                            => "Loss"
  :obstacle_width(_)                  => "Width"
  :duck_height or :obstacle_height(_) => "Height"
}

// Par is in seconds, and all the rest are centimeters that are shown as meters.
pub fn number(field: Field, value: Int) -> Text {
  if field == :par { "{value}" } else { "{meters(value)}" }
}

fn unit(field: Field) -> Literal {
  if field == :par { "s" } else { "m" }
}

pub fn range(field: Field) -> Text {
  limit = limit_of(field)
  "{number(field, limit.least)}–{number(field, limit.most)} {unit(field)}"
}

// Returns none for what's no number, or is only within the limits once it has been rounded.
pub fn read_number(field: Field, typed: Str) -> Int? {
  (value, limit) = (try typed.trim().to_float(), limit_of(field))
  if field == :par {
    return if value == value.round() { value.to_int() } else { none }
  }

  if meters(limit.least) <= value <= meters(limit.most) { centimeters(value) } else { none }
}

pub fn refusal(reason: Refusal) -> Text {
  match reason {
    :bad_name => "A name has to be 1–{longest_name} characters."
    :out_of_range(:par) => "Par has to be {range(:par)}, in whole seconds."
    :out_of_range(:garage_height) => "The garage has to be {range(:garage_height)} high."
    :out_of_range(field) => "{label(field)} has to be {range(field)}."
    :too_many_pipes => "A street has at most {most_pipes} pipes."
    :too_many_obstacles => "A street has at most {most_obstacles} obstacles."
    :first_pipe => "The first pipe stays."
  }
}

test read_number {
  :supply, "12.9"   => 1290
  :supply, "25.004" => none
  :supply, ""       => none
  :supply, "NaN"    => none
  :loss(0), ".05"   => 5
  :loss(0), "0.057" => 6
  :par, "15"        => 15
  :par, "15.5"      => none
  :par, "1e99"      => none
}
