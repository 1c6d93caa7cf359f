const frame = Frame { width: 800.0, height: 600.0 }

test "facing north, east is to the right and up is up" {
  camera = Camera(Pose { eye: Vec {}, bearing: 0.0, pitch: 0.0, zoom: 0.5 }, frame)
  expect camera.sight(Vec { north: 10.0 }).at.distance_to(Point { x: 400.0, y: 300.0 }) < 0.01
  expect camera.sight(Vec { north: 10.0 }).scale.is_near(30.0, 0.01)
  expect camera.sight(Vec { east: 10.0 }).at.x.is_near(1000.0, 0.01)
  expect camera.sight(Vec { up: 10.0 }).at.y.is_near(-300.0, 0.01)
}

test "the horizon's circle passes through every level direction" {
  camera = Camera(Pose { eye: Vec {}, bearing: 1.0, pitch: each(0.3, 1.5), zoom: 0.5 }, frame)
  (middle, radius) = camera.circle_above(0.0)
  expect camera.sight(heading(each(0.0, 2.0, 4.0))).at.distance_to(middle).is_near(radius, 0.01)
}
