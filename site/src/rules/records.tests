import ./streets { streets }

test "stars add up over several attempts" {
  lane = streets[0]
  var records = Records {}
  expect records.stars(lane) == 0
  records.add(lane.name, Record { ticks: 1801, has_duck: false })
  expect records.stars(lane) == 1
  records.add(lane.name, Record { ticks: 1800, has_duck: false })
  expect records.stars(lane) == 2
  records.add(lane.name, Record { ticks: 9000, has_duck: true })
  expect records.stars(lane) == 3 and records.stars(streets[1]) == 0
  expect records.by_street.get(lane.name) == Record { ticks: 1800, has_duck: true }
}

test "the next street is the first that's unfinished" {
  var records = Records {}
  for number in [0, 1, 3] {
    records.add(streets[number].name, Record { ticks: 1, has_duck: false })
  }

  expect records.next_up(streets) == 2
  expect records.next_up(streets[..2]) == 0
}
