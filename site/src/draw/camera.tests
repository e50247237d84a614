import ../rules/edits { random_street }
import ../rules/game { Game, jets_of }
import ../rules/plan
import ../rules/streets { streets }

const screens = [xy(1280.0, 560.0), xy(1920.0, 900.0), xy(390.0, 600.0), xy(800.0, 250.0)]

test "on any screen, the car, the roof's height and the deepest pipe are in view" {
  street = streets[each(0..streets.size)]
  x = each(1.6, 20.0, street.width - 1.6)
  camera = Camera(street, screens[each(0..screens.size)], xy(x, 1.0))
  expect camera.left <= x - 1.59 and x + 1.59 <= camera.right
  expect camera.top > street.garage.top + 4.0
  expect street.pipes.all(pipe => camera.bottom < -pipe.depth - 0.5)
}

test "the view grows with a car that's thrown above the roof" {
  camera = Camera(streets[2], screens[each(0..screens.size)], xy(20.0, 18.0))
  expect camera.top > 21.0 and camera.bottom < 16.0
}

// A plan's view when the car is on the road at `x`.
fn plan_at(street: Street, screen: Vector, x: F64) -> Camera {
  Camera.for_plan(street, screen, xy(x, 1.0), x)
}

fn shows(camera: Camera, left: F64, right: F64) -> Bool {
  camera.ruler_edge() < left + 1e-9 and camera.right > right - 1e-9
}

test "a canvas that shows the whole street while driving shows all of it in a plan" {
  street = streets[each(0..streets.size)]
  for width in 300..2000 by 13 {
    for height in 150..1000 by 37 {
      screen = xy(F64(width), F64(height))
      driving = Camera(street, screen, xy(5.0, 1.0))
      is_whole = driving.right > street.width - 1e-9
      expect not is_whole or shows(plan_at(street, screen, 5.0), 0.0, street.width)
    }
  }
}

test "a plan opens with the car in view, however high it is" {
  street = streets[each(0..streets.size)]
  car = xy(each(1.6, 20.0, street.width - 1.6), each(1.0, 25.0))
  for screen in screens {
    camera = Camera.for_plan(street, screen, car, car.x)
    expect shows(camera, car.x - 1.6, car.x + 1.6) and camera.top > car.y + 3.0
  }
}

test "a plan scrolls just as far as the street's ends" {
  street = streets[each(0..streets.size)]
  phone = xy(390.0, 600.0)
  expect plan_at(street, phone, -99.0).to_pixels(Vector {}).x.is_near(ruler_pixels, 1e-9)
  expect plan_at(street, phone, 99.0).right.is_near(street.width, 1e-9)
}

test "from anywhere, a plan can be brought to show any marker, and then stays put" {
  street = streets[each(0..streets.size)]
  from = each(0.0, 20.0, 99.0)
  for screen in screens {
    for pipe in street.pipes {
      camera = plan_at(street, screen, plan_at(street, screen, from).middle_to_show(pipe.x))
      expect shows(camera, pipe.x - 1.75, pipe.x + 1.75)
      expect plan_at(street, screen, camera.middle_to_show(pipe.x)).left.is_near(camera.left, 1e-9)
    }
  }
}

test "a pixel leads back to its point" {
  camera = Camera(streets[0], xy(390.0, 600.0), xy(20.0, 1.0))
  expect (camera.to_street(camera.to_pixels(xy(18.0, -2.0))) - xy(18.0, -2.0)).length() < 1e-9
  expect camera.to_pixels(xy(20.0, camera.top)) == xy(195.0, 0.0)
}

// With its other holes blocked, Eggshell Row's last jet is 14.4 m high.
test "riding the highest jet leaves the markers in view" {
  camera = Camera(streets[6], xy(1366.0, 536.0), xy(33.0, 13.9))
  expect camera.bottom < -2.05
}

test "a plan shows the top of the highest jet, and its label" {
  expect plan_at(streets[6], xy(1366.0, 536.0), 5.0).top > 14.4 + 1.2
}

test "however high the car is, both it and the whole depth of the cutaway are in view" {
  street = streets[each(0..streets.size)]
  screen = screens[each(0..screens.size)]
  for meter in 1..=25 {
    camera = Camera(street, screen, xy(20.0, F64(meter)))
    expect camera.top > F64(meter) + 3.0
    expect street.pipes.all(pipe => camera.bottom < -pipe.depth - 0.5)
  }
}

test "whatever is planned, every jet and its label are in view, and so is the cutaway" {
  street = streets[each(0..streets.size)]
  cameras = screens.map(screen => plan_at(street, screen, 5.0))
  for camera in cameras {
    expect street.pipes.all(pipe => camera.bottom < -pipe.depth - 0.5)
  }

  for picks in 0..1 << street.pipes.size {
    changes = Set.of(street.landmarks().filter(pipe => (picks >> pipe) & 1 == 1))
    for jet in jets_of(street, plan.sketch(street.network(), changes)) {
      for camera in cameras { expect camera.top > jet.top + 1.2 }
    }
  }
}

test "the eight streets' ducks and obstacles leave their views as the garage sets them" {
  street = streets[each(0..streets.size)]
  expect tallest(street) == max(street.garage.top + 5.0, 11.0)
}

test "on a built street, the duck, every marker and every pipe are at heights that are in view" (
  seed: u32,
) {
  street = random_street(seed).street()
  car = Game(street).car.position
  for screen in screens {
    for camera in [Camera(street, screen, car), Camera.for_plan(street, screen, car, car.x)] {
      expect camera.top > street.duck.y + 1.9 and camera.top > car.y + 3.0
      expect street.landmarks().all(pipe => camera.top > street.mouth(pipe).y)
      expect street.pipes.all(pipe => camera.bottom < -pipe.depth - 0.5)
    }
  }
}
