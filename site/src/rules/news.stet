// What happened in a year.
import ./chore { PlantId, Work }
import ./plant { Cause, Plant, is_frail }
import ./stand { Stand, is_in_roof }

pub type Event = tended(Work) | climbed_by_vine | snapped | died(Cause) | reached_roof

// `year` is the first in which it could be seen.
pub data News { year: Int, plant: PlantId, event: Event }

pub spec fn is_true(news: News, earlier: Stand, later: Stand) -> Bool {
  (before, after) = (earlier.plants[news.plant], later.plants[news.plant])
  news.year == later.year and befell(news.event, before, after, earlier.weather().is_stormy)
}

spec fn befell(event: Event, before: Plant, after: Plant, was_stormy: Bool) -> Bool {
  before.is_alive() and match event {
    :tended(_) => false
    :died(cause) => after.death?.cause == cause
    :snapped => after.is_alive() and was_stormy and is_frail(before)
    :reached_roof => after.is_alive() and before.height < 2400 <= after.height
    :climbed_by_vine => after.is_alive() and before.vines == 0 and after.vines > 0
  }
}

pub fn between(earlier: Stand, later: Stand) -> List<News> {
  // All that befell a plant is news once, and nothing else is.
  claim every news: News { result.has(news) == is_true(news, earlier, later) }
  claim result.all_distinct(it => it)

  var found = List<News>()
  for id, before in earlier.plants {
    invariant every news: News {
      found.has(news) == (news.plant < id and is_true(news, earlier, later))
    }

    events = changes_in(before, later.plants[id], earlier.weather().is_stormy)
    found.append(events.map(event => News { year: later.year, plant: id, event }))
  }

  found
}

fn changes_in(before: Plant, after: Plant, was_stormy: Bool) -> List<Event> {
  claim every event: Event {
    result.has(event) == befell(event, before, after, was_stormy)
  }

  if not before.is_alive() { return [] }
  if after.death is some(death) { return [:died(death.cause)] }
  var events = List<Event>()
  if was_stormy and before.could_snap() { events.push(:snapped) }
  if is_in_roof(after) and not is_in_roof(before) { events.push(:reached_roof) }
  if before.vines == 0 and after.vines > 0 { events.push(:climbed_by_vine) }
  events
}

// An event, and all the plants that met it.
pub data Story { event: Event, plants: List<PlantId> }

// Joins news of the same event. Each story stands where the first of its news stood.
pub fn stories(entries: [News]) -> List<Story> {
  entries
    .group_by(news => news.event)
    .map((event, group) => Story { event, plants: group.map(news => news.plant) })
}
