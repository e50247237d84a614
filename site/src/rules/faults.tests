import ./layout { changed, copy_of }
import ./streets { streets }

// The faults of Puddle Lane after a change. Its pipes run from D, which is 0, back to A.
fn faults_after(change: fn(edit Course)) -> List<Fault> { faults_in(changed(copy_of(0), change)) }

fn terrace(left: Int, right: Int) -> Obstacle {
  Obstacle { look: :terrace, left, width: right - left, height: 200 }
}

test "copies of the eight streets have no faults" {
  expect faults_in(copy_of(each(0..streets.size))).is_empty()
}

test "markers may be just 3.5 m apart, and a joint may be anywhere in the street" {
  expect faults_after(it => it.pipes[2].x = 1050).is_empty()
  expect faults_after(it => it.pipes[2].x = each(1040, 1049, 700, 351)) == [:crowded(2, 3)]
  expect faults_after(it => {
    it.pipes[2].end = :joint
    it.pipes[2].x = each(0, 700, 3000, 3600)
  }).is_empty()
}

test "a marker may be just 2 m from the garage, or from the street's end" {
  expect faults_after(it => it.pipes[0].x = 2450).is_empty()
  expect faults_after(it => it.pipes[0].x = each(2451, 2460, 3100)) == [:near_garage(0)]
  expect faults_after(it => it.pipes[3].x = 200).is_empty()
  expect faults_after(it => it.pipes[3].x = 199) == [:near_end(3)]
}

test "a marker may be just 2 m from an obstacle's side, beside it or on top" {
  expect faults_after(it => it.obstacles = [terrace(1600, 2000)]).is_empty()
  expect faults_after(it => it.obstacles = [terrace(1450, 2150)]).is_empty()
  (left, right, pipe) = each((1601, 2000, 1), (1600, 1999, 1), (1449, 2150, 2), (1450, 2151, 0))
  expect faults_after(it => it.obstacles = [terrace(left, right)]) == [:near_obstacle(pipe, 0)]
}

test "obstacles may touch each other and the garage, but not overlap" {
  expect faults_after(it => it.obstacles = [terrace(2100, 2650), terrace(1500, 2100)]).is_empty()
  expect faults_after(it => it.obstacles = [terrace(0, 500), terrace(100, 300)]) == [:overlap(0, 1)]
  expect faults_after(it => it.obstacles = [terrace(0, 201), terrace(200, 400)]) == [:overlap(0, 1)]
  expect faults_after(it => it.obstacles = [terrace(2100, 2651)]) == [:overlaps_garage(0)]
}

test "anything can be left outside the street" {
  expect faults_after(it => it.pump_x = 3601) == [:outside(:supply)]
  expect faults_after(it => it.duck_x = 3601) == [:outside(:duck)]
  expect faults_after(it => it.pipes[0].x = 3601) == [:outside(:pipe(0))]
  expect faults_after(it => it.obstacles = [terrace(3600, 3800)]) == [:outside(:obstacle(0))]
}

test "the starting jet has to be there, and 2 m high above whatever it comes out of" {
  expect faults_after(it => it.supply = 850).is_empty()
  expect faults_after(it => it.supply = 840) == [:low_start(3, 190)]
  expect faults_after(it => it.pipes[2].end = :valve(:shut)) == [:low_start(3, 0)]
  expect faults_after(it => it.start = none) == [:no_start]
  expect faults_after(it => it.pipes[3].end = each(:joint, :crack)) == [:no_start]
  tall = Obstacle { ..terrace(500, 900), height: 241 }
  expect faults_after(it => it.obstacles = [tall]) == [:low_start(3, 199)]
}
