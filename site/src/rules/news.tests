import ./plant { Death }

test "each change makes news once, and the gravest one comes first" {
  plant = Plant { ..Stand(1).plants[0], height: 2399 }
  dead = Plant { ..plant, death: Death { year: 0, cause: :old_age } }
  tall = Plant { ..plant, height: 2400 }
  expect change_in(plant, dead) == :died(:old_age) and change_in(dead, dead) is none
  expect change_in(plant, tall) == :reached_roof and change_in(tall, tall) is none
  expect change_in(plant, Plant { ..plant, vines: 20 }) == :climbed_by_vine
  expect change_in(plant, Plant { ..plant, vines: 20, height: 500 }) == :snapped
}
