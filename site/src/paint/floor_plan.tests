import ../helpers { hana, left_alone }
import ../rules/chore { Chore }

fn transplant_to(spot: Spot) -> Chore { Chore { plant: hana, work: :transplant(spot) } }

test "a leaning sapling that's transplanted to the goldest ground has all the light that it needs" {
  set_time_limit(120s)
  stand = left_alone(2, 12)
  free = survey(stand, hana).filter(reading => stand.refusal(transplant_to(reading.spot)) is none)
  goldest = free.max_by(reading => reading.light) else panic("there's free ground")
  expect stand.tended(transplant_to(goldest.spot)).light_of(hana) >= stand.plants[hana].species.need
}
