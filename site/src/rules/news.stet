// What happened in a year.
import ./chore { PlantId, Work }
import ./plant { Cause, Plant, is_frail }
import ./stand { Stand, is_in_roof }

pub type Event = tended(Work) | climbed_by_vine | snapped | died(Cause) | reached_roof

// `year` is the first in which it could be seen.
pub data News { year: Int, plant: PlantId, event: Event }

spec fn befell(event: Event, before: Plant, after: Plant, was_stormy: Bool) -> Bool {
  before.is_alive() and match event {
    :tended(_) => false
    :died(cause) => after.death?.cause == cause
    :snapped => after.is_alive() and was_stormy and is_frail(before)
    :reached_roof => after.is_alive() and before.height < 2400 <= after.height
    :climbed_by_vine => after.is_alive() and before.vines == 0 and after.vines > 0
  }
}

pub fn between(earlier: Stand, later: Stand) -> List<News> {
  // All that befell a plant is news, and nothing else is.
  claim every news: News {
    (before, after) = (earlier.plants[news.plant], later.plants[news.plant])
    result.has(news)
      == (news.year == later.year
        and befell(news.event, before, after, earlier.weather().is_stormy))
  }

  var found = List<News>()
  for id, before in earlier.plants {
    event = change_in(before, later.plants[id]) else continue
    found.push(News { year: later.year, plant: id, event })
  }

  found
}

fn change_in(before: Plant, after: Plant) -> Event? {
  if not before.is_alive() { return none }
  if after.death is some(death) { return :died(death.cause) }
  if after.height < before.height { return :snapped }
  if is_in_roof(after) and not is_in_roof(before) { return :reached_roof }
  if before.vines == 0 and after.vines > 0 { return :climbed_by_vine }
  none
}
