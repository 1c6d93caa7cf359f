import ../helpers { untended }
import ../rules/chore { Chore }
import ../rules/game { Game }

const hana = 7

fn move_to(spot: Spot) -> Chore { Chore { plant: hana, work: :transplant(spot) } }

test "a leaning sapling that's moved to the goldest ground has all the light that it needs" {
  set_time_limit(120s)
  stand = Game.restore(untended(2, 12)).now
  free = survey(stand, hana).filter(reading => stand.refusal(move_to(reading.spot)) is none)
  goldest = free.max_by(reading => reading.light) else panic("there's free ground")
  expect stand.tended(move_to(goldest.spot)).light_of(hana) >= stand.plants[hana].species.need
}
