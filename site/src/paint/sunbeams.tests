const southern_sun = Vec { north: -0.6, up: 0.8 }

fn crown_in_the_way(owner: canopy.Cover) -> Crown {
  Crown { owner, center: Vec { north: 9.0, up: 12.0 }, radius: 2.0, half_depth: 1.0, openness: 45 }
}

test "a southern sun lands to the north of the opening" {
  rays = trace([], southern_sun)
  expect rays.size == ray_count and rays[0].landing.north.is_near(18.0, 0.001)
  expect rays.all(ray => ray.strength == 1.0 and ray.stop == ray.landing)
}

test "a young crown dims a ray, and an old one stops it" {
  dimmed = trace([crown_in_the_way(:plant(0))], southern_sun)[0]
  expect dimmed.strength == 0.45 and dimmed.stop.up == 12.0
  expect trace([crown_in_the_way(:neighbor(0))], southern_sun).all(ray => ray.index != 0)
}

expect trace([], Vec { east: 0.8, up: -0.6 }).is_empty()
