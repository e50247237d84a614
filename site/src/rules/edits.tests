import random
import ./layout { copy_of, readings }
import ./streets { streets }

pub fn after(take layout: Layout, changes: [Edit]) -> Layout {
  for change in changes {
    layout = edited(layout, change) catch e { panic("an edit was refused") }
  }

  layout
}

test "a new pipe takes its letter from its place, and the car keeps its jet" {
  built = after(copy_of(0), [
    :set(:supply, 1290), :add_pipe(3), :set(:place(:pipe(4)), 300), :set(:loss(4), 30),
  ])

  expect readings(built)
    == ["A open, 3.6 m", "B open, 3.9 m", "C open, 5.3 m", "D open, 6.8 m", "E open, 8.4 m"]
  expect built.course.start == 3 and built.street().label(3) == "B"
}

test "each number is taken up to its limits, and refused beyond them" {
  built = after(copy_of(0), [:add_obstacle(:van, 0)])
  limits: List<(Field, Int, Int)> = [
    (:width, 3000, 6000), (:supply, 500, 2500), (:garage_height, 300, 1600), (:par, 5, 120),
    (:loss(1), 5, 600), (:depth(0), 250, 800), (:place(:duck), 0, 6000), (:duck_height, 50, 2500),
    (:obstacle_width(0), 200, 3000), (:obstacle_height(0), 100, 1600),
  ]
  for (field, least, most) in limits {
    for value in [least, most] {
      expect value_of(edited(built, :set(field, value)).course, field) == value
    }

    for value in [least - 1, most + 1] {
      expect edited(built, :set(field, value)) fails Refusal.out_of_range(field)
    }
  }
}

test "the garage stays at the right end, and nothing else moves with it" {
  narrow = after(copy_of(0), [:set(:width, 3000)])
  expect narrow.street().garage.left == 20.5 and narrow.street().garage.right == 30.0
  expect faults_in(narrow) == [:near_garage(0), :outside(:supply)]
}

test "a name loses the spaces at its ends, and can't be blank or too long" {
  expect edited(copy_of(0), :rename(" Drip Road\u{a0}")).name == "Drip Road"
  expect edited(copy_of(0), :rename(each("", "\u{3000}", "x".repeat(25)))) fails Refusal.bad_name
}

test "there's room for twelve pipes and six obstacles" {
  full = after(
    copy_of(0),
    List.filled(8, Edit.add_pipe(1)) + List.filled(6, Edit.add_obstacle(:shop, 0)),
  )
  expect full.course.pipes.size == 12 and full.course.obstacles.size == 6
  expect edited(full, :add_pipe(0)) fails Refusal.too_many_pipes
  expect edited(full, :add_obstacle(:hedge, 0)) fails Refusal.too_many_obstacles
}

test "something new makes no fault where there's room for it, and hides no pipe" {
  expect faults_in(after(copy_of(0), [:add_obstacle(each(Look.terrace, :hedge, :van), 1000)]))
    .is_empty()

  // A fifth leak needs more supply, or the starting jet could be too low.
  from = each(0..4)
  built = after(copy_of(0), [:set(:supply, 1290), :add_pipe(from)])
  expect faults_in(built).is_empty() and built.course.pipes[4].x == 350
  expect built.course.pipes[4].depth == if from == 3 { 320 } else { 420 }
}

// Each pipe as the places of its end and of the end that it branches from.
fn spans(course: Course) -> List<(Int, Int)> {
  course.pipes.map(pipe => (course.pipes[pipe.from].x, pipe.x))
}

test "removing a pipe removes just what it feeds, and the rest stay joined as they were" {
  was = copy_of(each(0..streets.size))
  expect edited(was, :remove_pipe(0)) fails Refusal.first_pipe
  for removed in 1..was.course.pipes.size {
    // On these streets, no two pipes end at one place.
    var gone = Set.of([was.course.pipes[removed].x])
    for (from, to) in spans(was.course) {
      if gone.has(from) { gone.add(to) }
    }

    now = edited(was, :remove_pipe(removed)).course
    expect spans(now) == spans(was.course).filter(span => not gone.has(span.1))
    start = was.course.start.map(pipe => was.course.pipes[pipe].x) else panic("it has a start")
    expect now.start.map(pipe => now.pipes[pipe].x)
      == if gone.has(start) { none } else { some(start) }
  }
}

pub fn random_edit(edit dice: random.Rng, course: Course) -> Edit {
  pipe = dice.below(course.pipes.size)
  var fields: List<Field> = [
    :width, :supply, :garage_height, :par, :duck_height, :place(:duck), :place(:supply),
    :place(:pipe(pipe)), :depth(pipe), :loss(pipe),
  ]
  fittings: List<Fitting> = [
    :joint, :crack, :hole(:open), :hole(:blocked), :valve(:open), :valve(:shut),
  ]
  look = Look.all[dice.below(Look.all.size)]
  var changes: List<Edit> = [
    :add_pipe(pipe),
    :add_pipe(pipe),
    :remove_pipe(pipe),
    :start_on(pipe),
    :set_fitting(pipe, fittings[dice.below(fittings.size)]),
    :add_obstacle(look, dice.below(6000)),
  ]
  if not course.obstacles.is_empty() {
    at = dice.below(course.obstacles.size)
    fields.extend([:place(:obstacle(at)), :obstacle_width(at), :obstacle_height(at)])
    changes.extend([:add_obstacle(look, 0), :remove_obstacle(at)])
  }

  for field in fields {
    limit = limit_of(field)
    changes.push(:set(field, limit.least + dice.below(limit.most - limit.least + 1)))
  }

  changes[dice.below(changes.size)]
}

// A street that can be driven, and has been edited far from the one that it's a copy of.
pub fn random_street(seed: u32) -> Layout {
  var dice = random.new(seed)
  var built = copy_of(dice.below(streets.size))
  for _ in 0..100 {
    next = edited(built, random_edit(edit dice, built.course)) catch _ { continue }
    if faults_in(next).is_empty() { built = next }
  }

  built
}

test "after any edits, each marker has a name of its own" (seed: u32) {
  var dice = random.new(seed)
  var built = copy_of(dice.below(streets.size))
  for _ in 0..40 {
    built = edited(built, random_edit(edit dice, built.course)) catch _ { continue }
    street = built.street()
    expect Set.of(street.landmarks().map(pipe => street.label(pipe))).size == readings(built).size
  }
}
