import ./layout { Course, Obstacle, Pipe, changed, copy_of }
import ./recording { Hold, controls_in, piloted }
import ./street { Hour }
import ./streets { streets }

// These have a parcel's form, and none of its limits.
data ForgedLayout { name: Text, hour: Hour, course: Course }
data ForgedHold { keys: Int, ticks: Int }
data ForgedRun { holds: List<ForgedHold> }
data Forgery { layout: ForgedLayout, run: ForgedRun }
Forgery is Bytes

fn forged(code: Str, change: fn(edit Forgery)) -> Text {
  sent = codec.from_base64_exact(code, codec.base64_url_safe) else panic("it isn't base64")
  var forgery = bytes.try_decode<Forgery>(sent) else panic("it isn't a parcel")
  change(edit forgery)
  codec.base64_url(bytes.encode(forgery))
}

// A link to Puddle Lane, spoiled in four ways: it's cut short, its roof is out of reach, one of its
// pipes feeds itself, or its run begins by waiting a year.
pub fn spoiled(code: Str) -> List<Text> {
  year = ForgedHold { keys: 8, ticks: 365 * 24 * 3600 * 120 }
  [
    code[..code.size / 2],
    forged(code, it => it.layout.course.garage_height = 1600),
    forged(code, it => it.layout.course.pipes[2].from = 2),
    forged(code, it => it.run.holds.insert(0, year)),
  ]
}

pub fn parcel_of(number: Int) -> Parcel {
  Parcel { layout: copy_of(number), run: piloted(number).0 }
}

// A link to Puddle Lane whose run begins with a wait, cut up to make this many holds in all.
pub fn padded_parcel(holds: Int, waiting_ticks: Int) -> Parcel {
  driving = piloted(0, waiting_ticks: waiting_ticks).0.holds[min(waiting_ticks, 1)..]
  count = holds - driving.size
  waiting = List.filled_by(count, at => Hold { keys: 8, ticks: (waiting_ticks + at) / count })
  Parcel { layout: copy_of(0), run: Recording { holds: waiting + driving } }
}

test "a link to any of the eight streets is short, and opens as it was sent" {
  parcel = parcel_of(each(0..streets.size))
  expect pack(parcel).size < 1500 and open(pack(parcel)) == parcel
}

test "a link that's cut short, can't be done, isn't a tree or waits a year doesn't open" {
  code = pack(parcel_of(0))
  expect open(forged(code, it => it.layout.name = "Forged")) is not none
  for other in spoiled(code) { expect open(other) is none }
  for size in 0..code.size { expect open(code[..size]) is none }
}

test "nor does one that breaks a limit or has a fault, though its run would earn three stars" {
  code = forged(pack(parcel_of(0)), it => match each(0..8) {
    0 => it.layout.name = "x".repeat(25)
    1 => it.layout.course.par = 121
    2 => it.layout.course.pipes[1].depth = 801
    3 => it.layout.course.pipes.extend(List.filled(9, Pipe {
      ..it.layout.course.pipes[1],
      end: :joint,
    }))
    4 => it.layout.course.pump_x = 3700
    5 => it.layout.course.pipes.push(Pipe { ..it.layout.course.pipes[1], x: 100, end: :crack })
    6 => it.run.holds.push(ForgedHold { keys: 18, ticks: 1 })
    else => it.run.holds.push(ForgedHold { keys: 8, ticks: -1 })
  })

  expect open(code) is none
}

test "a run that misses the duck, par or the roof isn't enough" {
  (run, game) = piloted(0)
  seconds = game.ticks.ceil_div(120)
  opens = [
    Parcel { layout: changed(copy_of(0), it => it.par = seconds), run },
    Parcel { layout: changed(copy_of(0), it => it.par = seconds - 1), run },
    Parcel { layout: changed(copy_of(0), it => it.duck_height = 2000), run },
    Parcel { layout: copy_of(0), run: Recording { holds: run.holds[..run.holds.size - 1] } },
  ].map(parcel => open(pack(parcel)) is not none)

  expect opens == [true, false, false, false]
}

test "five minutes is the limit, however it's split up or exceeded" {
  minute = Hold { keys: 8, ticks: 7200 }
  expect is_short_enough(Recording { holds: List.filled(5, minute) })
  for extra in [[Hold { keys: 0, ticks: 1 }], List.filled(256, Hold { keys: 0, ticks: 1 << 56 })] {
    expect not is_short_enough(Recording { holds: List.filled(5, minute) + extra })
  }
}

test "the wait before the first move counts toward the five minutes, and not toward par" {
  (waiting, is_in_time) = each((280, true), (295, false))
  (run, game) = piloted(0, waiting_ticks: waiting * 120)
  expect record_of(game).stars(game.street.par_seconds) == 3
    and is_timed_within_par(run, copy_of(0))
  expect (run_to_keep(run, game) == run) == is_in_time
  expect (open(pack(Parcel { layout: copy_of(0), run })) is not none) == is_in_time
}

test "a run that misses par is worth keeping, unless it ends after five minutes" {
  (waiting, is_in_time) = each((280, true), (295, false))
  run = piloted(0, waiting_ticks: waiting * 120).0
  street = changed(copy_of(0), it => it.par = 5).street()
  var game = Game(street)
  for hold in run.holds {
    for _ in 0..hold.ticks { _ = game.tick(controls_in(hold)) }
  }

  expect record_of(game).stars(street.par_seconds) == 2
    and (run_to_keep(run, game) == run) == is_in_time
}

test "no damage to a link makes it panic" (at: u16, byte: u8) {
  var sent = bytes.encode(parcel_of(2))
  sent[Int(at) % sent.size] = byte
  expect open(codec.base64_url(sent)).map(it => faults_in(it.layout).size) is none | some(0)
}

// The most that a link can ask of the page: every pipe and obstacle, and five minutes in which the
// controls change 3,000 times. The run gets nowhere.
pub fn largest_parcel() -> Parcel {
  layout = changed(copy_of(0), course => {
    (course.width, course.supply, course.garage_width, course.start) = (6000, 2500, 800, 11)
    course.pipes = List.filled_by(12, at => {
      Pipe { from: max(at - 1, 0), x: 4600 - 400 * at, depth: 800, loss: 5, end: :hole(:open) }
    })

    course.obstacles = List.filled_by(6, at => Obstacle {
      look: :shop,
      left: 400 + 800 * at,
      width: 400,
      height: 1600,
    })
  })

  holds = List.filled_by(3001, at => Hold { keys: at % 18, ticks: (36_000 + at) / 3001 })
  Parcel { layout, run: Recording { holds } }
}
