// What each year brings. It comes from the gap's seed alone, so it can be forecast, and a second
// try at a gap meets the same storms.
import random

const years_between_storms = 7
const vine_odds = 30

// A vine reaches the plant whose index is `vine_target`, if there is one.
pub data Weather { is_stormy: Bool, vine_target: Int }

pub fn forecast(seed: Int, year: Int) -> Weather {
  var rng = random.stream(seed, year + 1)
  Weather {
    is_stormy: rng.below(years_between_storms) == 0 and year > 1,
    vine_target: rng.below(vine_odds),
  }
}
