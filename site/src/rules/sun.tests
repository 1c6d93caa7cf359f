fn noon_altitude(day: Day) -> F64 { direction(day, noon).up.asin().to_degrees() }

test "the noon sun stands where an almanac puts it at 17 degrees north" {
  expect noon_altitude(spring_equinox).is_near(73.0, 0.1)
  expect noon_altitude(june_solstice).is_near(83.6, 0.1)
  expect noon_altitude(december_solstice).is_near(49.6, 0.1)
  expect direction(june_solstice, noon).north > 0.0
  expect direction(december_solstice, noon).north < 0.0
}

test "at the equinox the sun rises due east at six, and sets due west at six" {
  expect direction(spring_equinox, 6 * 60).east.is_near(1.0, 0.001)
  expect direction(spring_equinox, 18 * 60).east.is_near(-1.0, 0.001)
  expect beams(spring_equinox).size == 71
}

test "no sunshine is missed before dawn or after dusk" (day: Day) {
  expect direction(day, dawn).up < 0.0 and direction(day, dusk).up < 0.0
  expect beams(day).all(beam => beam.direction.length().is_near(1.0, 0.000001))
}

test "a place in the sky gives back its time, in the same half of the year" {
  expect nearest_time(direction(40, 600), 100) == (40, 600)
  expect nearest_time(direction(250, 900), 200) == (250, 900)
  expect nearest_time(direction(spring_equinox, noon), 200).0 is 261 | 262
}
