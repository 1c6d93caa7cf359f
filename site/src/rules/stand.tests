import math
import ./plant { Death, Spot }
import ./species { Species }

fn tree(species: Species, height: Int, breadth: Int, east: Int = 0) -> Plant {
  Plant { species, spot: Spot { east, north: 0 }, height, breadth, years_waited: 0, rings: [] }
}

// A stand in which only these plants are alive.
fn stand_of(living: [Plant]) -> Stand {
  require living.all(plant => plant.is_alive() and plant.rings.size == plant.years_waited)

  dead = Plant { ..tree(:trumpet, 3000, 2000), death: Death { year: 0, cause: :shade } }
  Stand { ..Stand(1), plants: List.filled_by(seedling_count, id => living.get(id) else dead) }
}

fn after_years(start: Stand, years: Int) -> Stand {
  var stand = start
  for _ in 0..years { stand = stand.next_year() }
  stand
}

test "every gap starts with three seedlings of each species" (seed: Int) {
  stand = Stand(seed)
  for species in Species.all { expect stand.plants.count(it => it.species == species) == 3 }
}

test "under a fast grower, a patient seedling lives and a fast one starves" {
  stand = after_years(
    stand_of([
      tree(:quamwood, 900, 1000), tree(:sapodilla, 100, 90, 150), tree(:trumpet, 60, 50, 100),
    ]),
    15,
  )
  expect stand.plants[1].is_alive() and stand.plants[1].height > 300
  expect stand.plants[2].death?.cause == :shade
}

test "a dead tree casts no shade, and a plant doesn't shade itself" {
  stand = stand_of([tree(:sapodilla, 3100, 600)])
  for leaf in Leaf.all { expect stand.sky_over(0, leaf).light() == 1000 }
}

test "a leaf that's nearer another plant sees more of it" {
  stand = stand_of([tree(:mahogany, 400, 400), tree(:sapodilla, 700, 400, 300)])
  expect stand.sky_over(0, :east).light() < stand.sky_over(0, :west).light() - 30
}

test "the light map gives what a sapling would get, with its vines and its lean" {
  sapling = Plant { ..tree(:mahogany, 300, 200), vines: 30, lean: each(0, 20) }
  stand = stand_of([sapling, tree(:sapodilla, 700, 400, 300)])
  spot = each(Spot { east: 200, north: 0 }, Spot { east: -100, north: 500 })
  transplanted = stand.tended(Chore { plant: 0, work: :transplant(spot) })
  expect stand.light_at(0, spot) == transplanted.light_of(0)
}

test "the neighbors creep inward at their own pace, and the floor gets darker" {
  start = stand_of([])
  later = after_years(start, 40)
  for index, neighbor in start.neighbors {
    expect later.neighbors[index].edge == neighbor.edge - 40 * Int(neighbor.pace)
  }

  (before, after) = (start.neighbors[0].shape(), later.neighbors[0].shape())
  expect after.foot == before.foot and after.radius > before.radius
  seedling = stand_of([tree(:sapodilla, 100, 90)])
  expect Stand { ..seedling, neighbors: later.neighbors }.light_of(0) < seedling.light_of(0) * 2 / 3
}

test "a crown in the roof stops the neighbors" {
  stand = after_years(stand_of([tree(:mahogany, 3000, 1500)]), last_year)
  expect stand.neighbors.all(neighbor => neighbor.edge > 250)
}

test "a neighbor stops for the crown that it touches, and not for a low or a far one" {
  // Its crown reaches from 5.5 m east of the middle, and is 24 m up.
  eastern = Neighbor {
    bearing: math.tau / 4.0,
    crown_height: 2400,
    edge: 550,
    first_edge: 900,
    pace: 10,
  }

  (young_tree, edge) = each(
    (tree(:mahogany, 2580, 600, 350), 550),
    (tree(:mahogany, 2580, 600, 300), 540),  // Their twigs mingle by half a meter.
    (tree(:mahogany, 2580, 600, -350), 540),
    (tree(:mahogany, 2000, 600, 650), 540),
  )
  expect Stand { ..stand_of([young_tree]), neighbors: [eastern] }.next_year().neighbors[0].edge
    == edge
  expect (eastern.shape().center.east - eastern.shape().radius).is_near(5.5, 0.001)
}

test "the gap goes to the broadest crown in the roof, and not the tallest or a low one" {
  trees = [tree(:mahogany, 3000, 800), tree(:sapodilla, 2400, 900), tree(:quamwood, 2399, 1200)]
  expect stand_of(trees).leader() == 1
  expect stand_of(trees[2..]).leader() is none
  expect stand_of([trees[1], trees[1]]).leader() == 0
}
