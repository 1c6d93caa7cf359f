import ../helpers { no_chores }
import ./game { Game }
import ./plant { Death, Season }

test "each change makes news once, and the gravest one comes first" {
  plant = Plant { ..Stand(1).plants[0], height: 2399 }
  dead = Plant { ..plant, death: Death { year: 0, cause: :old_age } }
  tall = Plant { ..plant, height: 2400 }
  expect changes_in(plant, dead, false) == [:died(:old_age)] and changes_in(dead, dead, false) == []
  expect changes_in(plant, tall, false) == [:reached_roof] and changes_in(tall, tall, false) == []
  expect changes_in(plant, Plant { ..plant, vines: 20 }, false) == [:climbed_by_vine]
  frail = Plant { ..plant, height: 900, lean: 12 }
  expect changes_in(frail, Plant { ..plant, vines: 20, height: 500 }, true)
    == [:snapped, :climbed_by_vine]
}

test "a vine makes news even in the year that its plant snaps or reaches the roof" {
  (gap, year, id, event) = each((9, 7, 6, Event.snapped), (16, 37, 7, Event.reached_roof))
  journal = Game.restore(no_chores(gap, year)).journal()
  expect journal.filter(news => news.year == year and news.plant == id).map(news => news.event)
    == [event, :climbed_by_vine]
}

test "a snap makes news even if the stem ends the year taller" {
  before = Plant { ..Stand(1).plants[0], species: :trumpet, height: 100, lean: 12 }
  after = before.after(Season { year: 0, light: 300, is_stormy: true })
  expect after.height > before.height and changes_in(before, after, true) == [:snapped]
}

test "joining keeps all the news, with one story for each event, in order" (entries: List<News>) {
  var expected = List<Story>()
  for index, news in entries {
    if entries[..index].any(earlier => earlier.event == news.event) { continue }
    plants = entries.filter(it => it.event == news.event).map(it => it.plant)
    expected.push(Story { event: news.event, plants })
  }

  expect stories(entries) == expected
}
