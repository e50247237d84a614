import ./marker { markers }
import ./streets { streets }

pub fn copy_of(number: Int) -> Layout {
  Layout.copy_of(streets[number]) else panic("the eight streets are within the limits")
}

pub fn changed(layout: Layout, change: fn(edit Course)) -> Layout {
  var course = copy layout.course
  change(edit course)
  Layout.of(layout.name, layout.hour, course) else panic("the change breaks a limit")
}

pub fn readings(layout: Layout) -> List<Text> {
  street = layout.street()
  markers(street, street.network()).map(marker => marker.sentence())
}

test "a copy of any of the eight streets is that street, but built and with another tip" {
  number = each(0..streets.size)
  tip = "Rescue the duck, and park on the roof."
  expect copy_of(number).street() == Street { ..streets[number], tip, is_built: true }
}

test "pipes have to branch from earlier ones, and the start has to be one of them" {
  var course = copy copy_of(0).course
  match each(0..5) {
    0 => course.pipes[2].from = 2
    1 => course.pipes[2].from = 3
    2 => course.pipes[0].from = 1
    3 => course.start = 4
    else => course.pipes.clear()
  }

  expect not course.is_within_limits()
}

test "two holes in one place still have different letters" {
  var street = copy streets[0]
  street.pipes[2].x = 7.0
  expect street.landmarks().map(pipe => street.label(pipe)) == ["A", "B", "C", "D"]
}

test is_name {
  ""                          => false
  "  "                        => false
  "x"                         => true
  "Улица Мокрых Лужиц, д. 5"  => true
  "Улица Мокрых Лужиц, д. 50" => false
}
