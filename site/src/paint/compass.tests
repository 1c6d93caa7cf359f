import ./floor_plan
import ./upward

test "each letter is at its own side of both the map and the sky" {
  frame = Frame { width: 300.0, height: 300.0 }
  (letter, east, north) = each(("N", 0, 1), ("E", 1, 0), ("S", 0, -1), ("W", -1, 0))
  at = Point { x: F64(150 + 144 * east), y: F64(150 - 144 * north) }
  expect points(frame).has((letter, at))
  (spot, direction) = (floor_plan.spot_at(frame, at), upward.direction_at(frame, at))
  expect spot.east == 691 * east and spot.north == 691 * north
  expect direction.east.round() == F64(east) and direction.north.round() == F64(north)
  expect upward.place(frame, direction).distance_to(at) < 0.001
}
