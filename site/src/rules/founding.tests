import ./chore { is_in_clearing }

test "in every gap, the seedlings start in the clearing, and 90 cm or more apart" {
  for gap in 1..=9999 {
    plants = seedlings(gap)
    for id, plant in plants {
      expect is_in_clearing(plant.spot)
      expect plants[..id].all(other => other.spot.point().minus(plant.spot.point()).length() >= 0.9)
    }
  }
}

test "in every gap, eleven neighbors start outside the clearing, and all are on the move" {
  for gap in 1..=9999 {
    expect neighbors(gap).count(it => it.edge > 650 and it.pace > 0) == 11
  }
}
