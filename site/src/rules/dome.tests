test "each patch is found by its own direction" {
  for index, direction in directions { expect patch_at(direction) == index }
}

test "a sunbeam is counted in a patch that it really passes through" (day: sun.Day) {
  patch_width = 2.0 / F64(patches_across)
  for beam in sun.beams(day) {
    miss = directions[patch_at(beam.direction)].minus(beam.direction).at_height(0.0).length()

    // At the horizon, a beam may fall in a square whose middle is outside the dome.
    expect miss < patch_width * (if beam.direction.up > 0.25 { 0.71 } else { 1.6 })
  }
}

test "the sun gives nearly three fifths of the light, and none from the far north" {
  expect 100 - 100 * skylight * directions.size / open_field_light == 57
  for index, direction in directions {
    if direction.north > 0.45 { expect yearly_light[index] == skylight }
  }
}
