import ../rules/edits { after, random_street }
import ../rules/layout { copy_of }

const with_terrace: List<edits.Edit> = [
  :add_obstacle(:terrace, 0), :set(:place(:obstacle(0)), 1550), :set(:obstacle_width(0), 500),
]

test "a press takes what's drawn there, and the sky, a jet and the garage are for scrolling" {
  street = after(copy_of(0), with_terrace).street()
  (x, y, grip) = each(
    (18.0, 6.9, some(Grip.duck)),
    (18.0, 8.3, some(Grip.duck)),
    (32.0, -3.0, some(Grip.supply)),
    (7.9, -3.9, some(Grip.end(3))),
    (8.4, -1.3, some(Grip.marker(3))),
    (18.0, 0.9, some(Grip.marker(1))),
    (15.7, 1.9, some(Grip.body(0))),
    (20.4, 1.9, some(Grip.body(0))),
    (10.0, 9.0, none),
    (12.5, 3.0, none),
    (30.0, 3.0, none),
  )

  expect grip_at(street, none, xy(x, y), 2.0) == grip
  expect grip_at(street, :obstacle(0), xy(20.4, 1.9), 2.0) == :corner(0)
}

test "of two ends in one place, the selected one is taken" {
  street = after(copy_of(0), [:set(:place(:pipe(2)), 700)]).street()
  at = each(2, 3)
  expect grip_at(street, :pipe(at), xy(7.2, -3.4), 2.0) == :end(at)
}

test "each grip changes its own numbers, in steps of 10 cm" {
  built = after(copy_of(0), with_terrace)
  moves: List<(Grip, List<edits.Edit>)> = [
    (:end(1), [:set(:place(:pipe(1)), 1920), :set(:depth(1), 370)]),
    (:marker(1), [:set(:place(:pipe(1)), 1920)]),
    (:body(0), [:set(:place(:obstacle(0)), 1670)]),
    (:corner(0), [:set(:obstacle_width(0), 620), :set(:obstacle_height(0), 150)]),
    (:supply, [:set(:place(:supply), 3370)]),
    (:duck, [:set(:place(:duck), 1920), :set(:duck_height, 640)]),
  ]
  for (grip, changes) in moves {
    expect dragged(built, grip, xy(1.23, -0.48)) == after(built, changes)
  }
}

test "no drag takes anything out of the street, and one that goes nowhere changes nothing" (
  seed: u32,
) {
  built = random_street(seed)
  for grip in grips_of(
    built.street(),
    if built.course.obstacles.is_empty() { none } else { :obstacle(0) },
  ) {
    expect dragged(built, grip, xy(0.04, -0.04)) == built
    for offset in [xy(99.0, 99.0), xy(-99.0, -99.0)] {
      expect not faults.faults_in(dragged(built, grip, offset)).any(fault => fault is :outside(_))
    }
  }
}
