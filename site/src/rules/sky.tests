import ./canopy { Crown }
import ./space { Vec }

const equinox = 79
const above_roof = Vec { up: 30.0 }

fn ball(owner: Int, offset: Vec, radius: F64, openness: Percent) -> Crown {
  center = above_roof.plus(offset)
  Crown { owner: :plant(owner), center, radius, half_depth: radius, openness }
}

fn sky_with(crowns: [Crown]) -> Sky { Sky.under(Canopy.over(above_roof, crowns)) }

test "above the roof, a leaf has all the light" {
  sky = sky_with([])
  expect sky.light() == 1000 and sky.open_share() == 1000
  expect sky.sunny_minutes(equinox) == 710
}

test "a round hole in the roof shows the share of sky that geometry gives" {
  // A hole of radius r at height h shows r² / (r² + h²), which is 30.8%, and the rest passes 2%.
  expect (Sky.under(Canopy.over(Vec {}, [])).open_share() - 322).abs() <= 5
}

test "a ball whose radius is half its distance hides a quarter of the sky" {
  expect (sky_with([ball(0, Vec { up: 4.0 }, 2.0, 0)]).open_share() - 750).abs() <= 5
  expect sky_with([ball(0, Vec { up: -4.0 }, 2.0, 0)]).open_share() == 1000
}

test "a flat crown hides what a disc would" {
  disc = Crown { ..ball(0, Vec { up: 4.0 }, 2.0, 0), half_depth: 0.01 }
  expect (sky_with([disc]).open_share() - 800).abs() <= 5
}

test "shade to the south costs more than the same shade to the north" {
  south = sky_with([ball(0, Vec { north: -3.0, up: 4.0 }, 2.0, 0)])
  north = sky_with([ball(0, Vec { north: 3.0, up: 4.0 }, 2.0, 0)])
  expect south.open_share() == north.open_share()
  expect south.light() < north.light() - 50
}

test "layers of leaves multiply, and the lowest is the one that's seen" {
  crowns = [ball(0, Vec { up: 9.0 }, 1.0, 50), ball(1, Vec { up: 4.0 }, 1.0, 40)]
  patch = Canopy.over(above_roof, crowns).look(Vec { up: 1.0 })
  expect patch == Patch { cover: :plant(1), openness: 20 }
}

test "more vines always leave less light" {
  lights = [0, 20, 50, 100].map(load => Sky.under(Canopy.over(above_roof, []), load).light())
  expect 1000 == lights[0] > lights[1] > lights[2] > lights[3] > 0
}

test "a year's light is its skylight plus each day's sunbeams, traced one by one" {
  sky = sky_with([ball(0, Vec { east: 2.0, north: -1.0, up: 3.0 }, 2.5, 30)])
  var total = sky.patches.sum(patch => patch.openness * dome.skylight)
  for day in 0..sun.days_in_year {
    total += sun.beams(day).sum(beam => beam.strength() * sky.patch_for(beam).openness)
  }

  expect F64(sky.light()).is_near(10.0 * F64(total) / F64(dome.open_field_light), 0.5)
}
