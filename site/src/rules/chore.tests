import ./stand { Stand }

// In the first gap, plant 3 starts with vines on it, and plant 0 has none.
fn first_gap() -> Stand { Stand(1) }

fn transplant_to(east: Int, north: Int) -> Chore {
  Chore { plant: 0, work: :transplant(Spot { east, north }) }
}

test "clearing vines gives a plant more light" {
  tended = first_gap().tended(Chore { plant: 3, work: :clear_vines })
  expect tended.plants[3].vines == 0 and tended.light_of(3) > first_gap().light_of(3)
  expect first_gap().refusal(Chore { plant: 0, work: :clear_vines }) == :no_vines
}

test "a second chore has to wait for next year" {
  tended = first_gap().tended(Chore { plant: 0, work: :stake })
  expect tended.refusal(Chore { plant: 1, work: :stake }) == :already_tended
  expect tended.next_year().refusal(Chore { plant: 1, work: :stake }) is none
  expect tended.next_year().refusal(Chore { plant: 0, work: :stake }) == :already_staked
}

test "a stake holds a stem straight for eight years" {
  var stand = first_gap().tended(Chore { plant: 6, work: :stake })
  for _ in 0..8 {
    expect stand.plants[6].stake_years > 0
    stand = stand.next_year()
    expect stand.plants[6].lean == 0
  }

  expect stand.plants[6].stake_years == 0
}

test "a sapling is transplanted only to free ground inside the clearing" {
  stand = first_gap()
  taken = stand.plants[1].spot
  expect stand.refusal(transplant_to(taken.east + 89, taken.north)) == :crowded
  expect stand.refusal(transplant_to(taken.east + 90, taken.north)) is none
  expect stand.refusal(transplant_to(0, 651)) == :outside_clearing
  expect stand.refusal(transplant_to(Int.min_value(), Int.max_value())) == :outside_clearing
  transplanted = stand.tended(transplant_to(0, 0)).plants[0]
  expect transplanted.spot == Spot { east: 0, north: 0 } and transplanted.settling_years == 2
}

test "tall and dead plants are past some help" {
  var plants = copy first_gap().plants
  plants[0].height = 400
  expect plant_refusal(:transplant, plants[0]) is none
  expect spot_refusal(Spot { east: 0, north: 0 }, plants) is none
  plants[0].height = 401
  expect plant_refusal(:transplant, plants[0]) == :too_tall
  plants[0].height = 1000
  expect plant_refusal(:stake, plants[0]) == :too_stout
  plants[0].death = plant.Death { year: 0, cause: :shade }
  expect plant_refusal(:transplant, plants[0]) == :dead
}

test "the clearing is round, and its edge is inside it" {
  (east, north) = (each(-1, 1), each(-1, 1))
  expect is_in_clearing(Spot { east: 390 * east, north: 520 * north })
  expect not is_in_clearing(Spot { east: 391 * east, north: 520 * north })
}

test "a dead plant's spot is free ground" {
  var plants = copy first_gap().plants
  expect spot_refusal(plants[1].spot, plants) == :crowded
  plants[1].death = plant.Death { year: 0, cause: :shade }
  expect spot_refusal(plants[1].spot, plants) is none
}

test "a transplant brings its vines along, and leaves its stake behind" {
  stand = first_gap().tended(Chore { plant: 3, work: :stake }).next_year()
  before = stand.plants[3]
  expect before.vines > 0 and before.stake_years == 7
  spot = Spot { east: 0, north: 0 }
  after = stand.tended(Chore { plant: 3, work: :transplant(spot) }).plants[3]
  expect after == Plant { ..before, spot, stake_years: 0, settling_years: 2 }
}
