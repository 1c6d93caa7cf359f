fn sapling(species: Species) -> Plant {
  spot = Spot { east: 0, north: 0 }
  Plant { species, spot, height: 200, breadth: 100, years_waited: 0, rings: [] }
}

fn after_years(plant: Plant, years: Int, light: Light) -> Plant {
  var older = plant
  for year in 0..years { older = older.after(Season { year, light }) }
  older
}

test "a year's growth, worked out by hand" {
  // It has 140 to spare, which earns half of 138 cm, and 74% of that goes to height.
  grown = after_years(sapling(:mahogany), 1, 175)
  expect (grown.height, grown.breadth) == (251, 118)
  expect grown.rings == [Ring { width: 54, light: 175 }]
}

test "each species' growth in shade and in sun, worked out by hand" {
  // In the first row, 420 × 20 / 130 earns 64 cm, and 70% of that goes to height.
  (species, light, height, breadth) = each(
    (Species.trumpet, 100, 44, 20),
    (Species.trumpet, 400, 132, 108),  // It can spend only a tenth of the 24 m that it lacks.
    (Species.quamwood, 100, 30, 10),
    (Species.quamwood, 400, 91, 56),
    (Species.mahogany, 100, 30, 13),
    (Species.mahogany, 400, 75, 24),
    (Species.sapodilla, 100, 30, 18),
    (Species.sapodilla, 400, 60, 18),
  )
  expect sapling(species).growth(light) == Growth { height, breadth }
}

test "a spindly, a leaning or a nearly grown plant has less to spend" {
  sound = sapling(:mahogany)
  expect sound.budget(175) == 69

  // A crown that's a tenth as wide as it's high catches 70%, and a lean of 20° costs 20%.
  expect Plant { ..sound, height: 1000 }.budget(175) == 48
  expect Plant { ..sound, lean: 20 }.budget(175) == 55

  // It earns a tenth of the 330 cm that it lacks, and climbs a sixth of the last 30.
  expect Plant { ..sound, height: 3170, breadth: 1300 }.growth(175)
    == Growth { height: 5, breadth: 28 }
  expect Plant { ..sound, height: 3200, breadth: 1600 }.budget(175) == 0
}

test "a starving plant still lays down rings, until its reserve runs out" {
  hungry = after_years(sapling(:trumpet), 3, 50)
  expect hungry.is_alive() and hungry.rings.size == 3 and hungry.height == 200
  dead = after_years(sapling(:trumpet), 9, 50)
  expect dead.death == Death { year: 3, cause: :shade } and dead.rings.size == 3
}

test "a hungry year costs one year of reserve, and a fed year gives one back" {
  // A trumpet tree is fed by a light of 80, and goes hungry on 79.
  var tree = sapling(:trumpet), reserves = List<Int>()
  for year, light in [80, 79, 79, 80, 79, 79, 1000, 79] {
    tree = tree.after(Season { year, light })
    reserves.push(tree.reserve)
  }

  expect reserves == [3, 2, 1, 2, 1, 0, 1, 0] and tree.is_alive()
  expect tree.after(Season { year: 8, light: 79 }).death == Death { year: 8, cause: :shade }
}

test "in deep shade a sapodilla lives on, and grows flatter than in the sun" {
  shaded = after_years(sapling(:sapodilla), 20, 20)
  sunny = after_years(sapling(:sapodilla), 20, 300)
  expect shaded.is_alive() and shaded.height < sunny.height
  expect sapling(:sapodilla).growth(20) == Growth { height: 4, breadth: 4 }
  expect sapling(:sapodilla).growth(300) == Growth { height: 57, breadth: 17 }
}

test "a trumpet tree dies of old age without reaching the roof" {
  tree = after_years(sapling(:trumpet), 80, 1000)
  expect tree.death == Death { year: 34, cause: :old_age } and tree.height <= 1800
}

test "a stem that bolts leans, and a storm then snaps it" {
  leaning = after_years(sapling(:quamwood), 8, 140)
  expect leaning.could_snap()
  snapped = leaning.after(Season { year: 8, light: 140, is_stormy: true })
  expect snapped.height < leaning.height * 2 / 3 and snapped.rings.size == 9
}

test "a year's lean, worked out by hand" {
  bolting = Growth { height: 50, breadth: 10 }
  (calm, storm) = (Season { year: 0, light: 100 }, Season { year: 0, light: 100, is_stormy: true })

  // Forty centimeters of strain bend a soft stem 5° and a stiff one 2°, and each springs back 1°.
  soft = Plant { ..sapling(:quamwood), lean: 10 }
  expect soft.lean_after(bolting, calm) == 14 and soft.lean_after(bolting, storm) == 18
  expect Plant { ..soft, species: :mahogany }.lean_after(bolting, calm) == 11
  expect Plant { ..soft, vines: 60 }.lean_after(bolting, calm) == 16
  expect Plant { ..soft, lean: 29 }.lean_after(bolting, storm) == 30
  expect Plant { ..soft, height: 1000 }.lean_after(bolting, storm) == 7
  expect Plant { ..soft, stake_years: 1 }.lean_after(bolting, storm) == 0
}

test "a transplanted plant grows at half speed until it has settled" {
  transplanted = Plant { ..sapling(:mahogany), settling_years: 1 }
  expect transplanted.budget(175) == 34 and after_years(transplanted, 1, 175).budget(175) == 69
}

test "a vine spreads in the sun, and withers in the shade" {
  climbed = sapling(:mahogany).after(Season { year: 0, light: 100, brings_vine: true })
  expect climbed.vines == 20
  expect after_years(climbed, 2, 40).vines == 18 and after_years(climbed, 2, 400).vines == 32
}
