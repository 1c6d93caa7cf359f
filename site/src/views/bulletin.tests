import test_tabs { BrowserTab }
import ../helpers {
  faye, headlines, journal, juno, no_chores, open_saved, shown_light, shown_year, text_of,
}
import ../rules/chore { Chore }

with test_tabs

fn lines_of_year(tab: BrowserTab, year: Int) -> List<Text> {
  journal(tab).filter_map(line => line.strip_prefix("Year {year} ").map(rest => Text(rest)))
}

fn clear_vines(tab: BrowserTab, name: Str) {
  tab.click(name)
  tab.click("Clear vines")
}

test "plants that met the same event share a sentence, and each keeps its line in the journal" {
  set_time_limit(180s)
  (gap, year, sentences, lines) = each(
    (2, 13, "The storm snapped Cleo, Faye, Hana, Ivo, Kit and Luz.", 6),
    (9, 7, "The storm snapped Gil and Juno. | A vine found Gil.", 3),
    (8, 33, "Ada and Ivo died of old age. | Juno starved in the shade.", 3),
  )
  tab = open_saved(no_chores(gap, year))
  expect headlines(tab).join(" | ") == sentences
  expect journal(tab).count(line => line.starts_with("Year {year} ")) == lines
}

test "clearing a new vine only adds a line, and taking it back only removes that line" {
  set_time_limit(120s)
  vines: List<Text> = [
    "Year 3 A vine found Faye.",
    "Year 2 A vine found Ivo.",
    "Year 1 A vine found Eli.",
  ]
  tab = open_saved(no_chores(2, 3))
  expect headlines(tab) == ["A vine found Faye."] and journal(tab) == vines
  clear_vines(tab, "Faye")
  if each(false, true) { tab.reload() }
  expect headlines(tab) == ["A vine found Faye.", "You cleared Faye’s vines."]
  expect journal(tab) == ["Year 3 You cleared Faye’s vines."] + vines
  tab.click("Take it back")
  expect headlines(tab) == ["A vine found Faye."] and journal(tab) == vines
}

test "a vine that's cleared at once keeps its place among the year's other news" {
  set_time_limit(120s)
  var record = no_chores(2, 8)
  record.past_chores[3] = Chore { plant: faye, work: :clear_vines }
  tab = open_saved(record)
  clear_vines(tab, "Faye")
  expect headlines(tab)
    == ["The storm snapped Ada, Bo and Gil.", "A vine found Faye.", "You cleared Faye’s vines."]
  expect lines_of_year(tab, 8) == [
    "You cleared Faye’s vines.", "The storm snapped Gil.", "A vine found Faye.",
    "The storm snapped Bo.", "The storm snapped Ada.",
  ]

  expect lines_of_year(tab, 3) == ["You cleared Faye’s vines.", "A vine found Faye."]
}

test "a plant can be snapped, found by a vine and cleared in one year" {
  set_time_limit(120s)
  tab = open_saved(no_chores(9, 7))
  clear_vines(tab, "Gil")
  expect headlines(tab)
    == ["The storm snapped Gil and Juno.", "A vine found Gil.", "You cleared Gil’s vines."]
}

test "a vine that a seedling starts with isn't news, but each that follows a clearing is" {
  set_time_limit(120s)
  tab = open_saved(no_chores(17, 0))
  for year in 0..=2 {
    if year > 0 { tab.click("Next year") }
    clear_vines(tab, "Cleo")
  }

  expect journal(tab) == [
    "Year 2 You cleared Cleo’s vines.", "Year 2 A vine found Cleo.",
    "Year 1 You cleared Cleo’s vines.", "Year 1 A vine found Cleo.",
    "Year 0 You cleared Cleo’s vines.",
  ]
}

test "a vine that comes to a plant that still has some isn't news" {
  set_time_limit(120s)
  tab = open_saved(no_chores(17, 2))
  expect shown_year(tab) == "2" and journal(tab).is_empty()
}

test "a vine that's cleared a year later is news only in the year that it came" {
  set_time_limit(120s)
  tab = open_saved(no_chores(2, 4))
  clear_vines(tab, "Faye")
  expect headlines(tab) == ["You cleared Faye’s vines."]
  expect journal(tab).filter(line => line.contains("found Faye")) == ["Year 3 A vine found Faye."]
}

test "a finished save grows as it did, and its journal and replay have the vine that was cleared" {
  set_time_limit(180s)
  var record = no_chores(2, 80)
  record.past_chores[15] = Chore { plant: juno, work: :clear_vines }
  tab = open_saved(record)
  tab.click("Juno")
  expect text_of(tab, ".story h2") == "Juno closed the gap"
  expect text_of(tab, ".size span") == "28.91 m tall | 16.78 m wide"
  expect text_of(tab, ".ring-count").starts_with("84 rings:")
  expect lines_of_year(tab, 15) == ["You cleared Juno’s vines.", "A vine found Juno."]
  tab.click("Replay from the ground")
  tab.type("Year of the replay", "15")
  expect headlines(tab) == ["A vine found Juno.", "You cleared Juno’s vines."]
  expect shown_light(tab) == "12.6%"
  expect not text_of(tab, ".condition li").contains("Vines")
}
