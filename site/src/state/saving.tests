import json
import test_tabs { BrowserTab, css, wait }
import ../helpers {
  cleo, faye, hana, has_notice, headlines, journal, keep_clear_box, kit, no_chores, open_page,
  open_saved, saved_race, saved_text, shown_light, shown_year, text_of, tick_count, write_save,
  write_save_text,
}
import ../rules/chore { Chore }
import ../views/keep_clear { clearings, is_ticked, marked, tick, vines }

with test_tabs

fn race_on_show(tab: BrowserTab) -> (Text, Int) {
  (text_of(tab, ".year, .roster, .journal"), tick_count(tab))
}

test "a reload keeps the year and its chore, which can still be taken back" {
  set_time_limit(120s)
  tab = open_page()
  tab.click("Stake")
  tab.click("Next year")
  tab.click("Hana")
  tab.click("Clear vines")
  heights = text_of(tab, ".roster small")
  tab.reload()
  expect shown_year(tab) == "1" and text_of(tab, ".roster small") == heights
  expect tab.is_visible("Staked for 7 years")
  tab.click("Take it back")
  tab.reload()
  expect not tab.is_visible("Take it back")
}

test "two tabs share one race, and one chore a year" {
  set_time_limit(120s)
  (first, second) = (open_page(), open_page())
  second.click("Transplant")
  for _ in 0..4 { second.press("right") }
  expect not second.is_disabled("Plant it here")
  first.click("Stake")
  wait(500ms)
  expect second.is_disabled("Plant it here")
  second.click("Cancel")
  second.click("Next year")
  wait(500ms)
  expect shown_year(first) == "1" and first.is_visible("Staked for 7 years")
}

test "when two tabs let the years run at once, the later one takes over" {
  set_time_limit(120s)
  (first, second) = (open_page(), open_page())
  first.click("Let years run")
  second.click("Let years run")
  wait(1s)
  expect first.is_visible("Let years run")
  second.click("Pause")
  year = shown_year(second)
  wait(2s)
  expect year != "0" and shown_year(first) == year and shown_year(second) == year
  expect text_of(first, ".roster small") == text_of(second, ".roster small")
}

test "a tab that slept through another's years doesn't erase them" {
  set_time_limit(120s)
  tab = open_saved(no_chores(2, 1))
  write_save(tab, no_chores(2, 9), is_heard: false)
  tab.click("Next year")
  expect shown_year(tab) == "9" and has_notice(tab)
  tab.click("Next year")
  expect not has_notice(tab)
  tab.reload()
  expect shown_year(tab) == "10"
}

test "no control saves over a race that its tab hasn't seen, and the tab shows that race" {
  set_time_limit(300s)
  stake = Chore { plant: cleo, work: :stake }
  (chore, clicks): (Chore?, List<Text>) = each(
    (none, ["Next year"]),
    (none, ["Let years run"]),
    (none, ["Stake"]),
    (stake, ["Take it back"]),
    (none, ["Start over", "Begin"]),
  )
  missed = each(no_chores(2, 3), no_chores(5, 1), Record {
    gap: 2,
    chore: Chore { plant: hana, work: :clear_vines },
  })

  tab = open_saved(Record { gap: 2, chore })
  write_save(tab, missed, is_heard: false)
  for label in clicks { tab.click(label) }
  wait(1s)
  expect saved_text(tab) == json.encode(missed)
  shown = text_of(tab, ".year, .roster, .journal")
  tab.reload()
  expect text_of(tab, ".year, .roster, .journal") == shown
}

test "a race goes on while it can't be saved, and is saved once it can be" {
  set_time_limit(120s)
  tab = open_page()
  if each(false, true) { tab.click("Stake") }
  tab.set_storage_full(true)
  for _ in 0..3 { tab.click("Next year") }
  expect shown_year(tab) == "3"
  tab.set_storage_full(false)
  tab.click("Next year")
  tab.reload()
  expect shown_year(tab) == "4"
}

test "an open tab keeps its race if the browser quietly drops the save" {
  set_time_limit(120s)
  tab = open_saved(no_chores(5, 30))
  remains: Str? = each(none, "[]")
  write_save_text(tab, remains, is_heard: false)
  for year in ["31", "32"] {
    tab.click("Next year")
    expect text_of(tab, ".year b, .who h2") == "{year} | Cleo the quamwood"
    expect not has_notice(tab)
  }

  tab.reload()
  expect text_of(tab, ".year b, .who h2") == "32 | Cleo the quamwood"
}

test "a tab that missed a return to the opening gap's first year drops its move, and says so" {
  set_time_limit(120s)
  tab = open_saved(each(no_chores(2, 5), Record { gap: 2, ticked: Set.of([kit]) }))
  tab.click("Kit")
  write_save(tab, no_chores(2, 0), is_heard: false)
  tab.click("Next year")
  expect shown_year(tab) == "0" and not tab.is_checked(keep_clear_box)
  expect has_notice(tab)
  tab.reload()
  expect shown_year(tab) == "0"
}

test "whatever became of the save, a move gives the right race, on show and after a reload" {
  set_time_limit(400s)
  stake = Chore { plant: cleo, work: :stake }
  start = Record { gap: 5, past_chores: [none] }
  (before, clicks, after): (Record, List<Text>, Record) = each(
    (start, ["Next year"], no_chores(5, 2)),
    (start, ["Let years run", "Transplant", "Cancel"], no_chores(5, 2)),
    (start, ["Stake"], Record { ..start, chore: stake }),
    (Record { ..start, chore: stake }, ["Take it back"], start),
    (start, [keep_clear_box], Record { ..start, ticked: Set.of([cleo]) }),
    (start, ["Start over", "Begin"], no_chores(5, 0)),
  )

  // A move gives way to just a save that can be read, and holds some other race.
  fates: List<(Text?, Record)> = [
    (none, after),
    (`{"gap":5,"past_ch`, after),
    (json.encode(no_chores(2, 0)), no_chores(2, 0)),
    (json.encode(after), after),
  ]

  tab = open_page()
  for (text, right) in fates {
    write_save(tab, before)
    write_save_text(tab, text, is_heard: false)
    for label in clicks { tab.click(label) }
    expect saved_race(tab) == right and has_notice(tab) == (right != after)
    shown = race_on_show(tab)
    tab.reload()
    expect race_on_show(tab) == shown
  }
}

test "a save that can't be read gives a fresh race" {
  set_time_limit(120s)
  tab = open_page()
  tab.click("Next year")
  write_save_text(tab, `{"gap": 0}`)
  tab.reload()
  expect shown_year(tab) == "0"
  tab.click("Next year")
  tab.reload()
  expect shown_year(tab) == "1" and tab.stored(:local, "race.unread") == `{"gap": 0}`
}

test "another tab's fresh start ends a replay, and a save that's heard to be gone brings gap 2" {
  set_time_limit(180s)
  tab = open_saved(no_chores(2, 80))
  tab.click("Replay from the ground")
  tab.type("Year of the replay", "30")
  tab.click("Play the replay")
  write_save(tab, no_chores(7, 0))
  wait(3s)
  expect text_of(tab, ".year b, .who h2") == "0 | Cleo the trumpet tree"
  expect tab.count(css(".replay")) == 0 and not has_notice(tab)
  write_save_text(tab, none)
  expect text_of(tab, ".year b, .who h2") == "0 | Cleo the mahogany" and not has_notice(tab)
}

test "a save with every kind of chore opens, and is saved again in the same shape" {
  set_time_limit(120s)
  past = `{"plant":2,"work":"stake"},{"plant":11,"work":{"transplant":{"east":0,"north":0}}},`
    + `null,{"plant":5,"work":"clear_vines"}`
  cut = `{"plant":2,"work":{"cut_back":{"neighbor":2}}}`
  tab = open_page()
  write_save_text(
    tab,
    `{"gap":2,"past_chores":[` + past + `],"chore":` + cut + `,"ticked":[7],"moves":{"a":3}}`,
  )
  tab.reload()
  expect shown_year(tab) == "4"
  expect text_of(tab, ".done span") == "You cut back the east-northeast neighbor for Cleo."
  expect text_of(tab, ".size span") == "3.43 m tall | 1.73 m wide"
  expect shown_light(tab) == "21.6%"
  tab.click("Next year")
  expect text_of(tab, ".size span") == "4.01 m tall | 1.92 m wide"
  expect text_of(tab, ".done span") == "You cleared Hana’s vines."

  // The last count is this tab's, under a random name.
  rest = `"chore":{"plant":7,"work":"clear_vines"},"ticked":[7],"moves":{"a":3,"`
  text = saved_text(tab) else panic("the year was saved")
  expect text.starts_with(`{"gap":2,"past_chores":[` + past + "," + cut + "]," + rest)
  expect text.ends_with(`":1}}`)
}

test "tabs share the ticks, a dead plant has no box, and starting over drops them all" {
  set_time_limit(180s)
  first = open_saved(no_chores(2, 19))
  second = open_page()
  for name in ["Ada", "Kit"] { tick(first, name) }
  wait(500ms)
  expect is_ticked(second, "Ada") and is_ticked(second, "Kit") and marked(second) == ["Ada", "Kit"]
  second.click("Next year")
  wait(500ms)
  for tab in [first, second] {
    tab.click("Ada")
    expect tab.is_visible("Ada starved in the shade.") and not tab.is_visible(keep_clear_box)
    expect is_ticked(tab, "Kit") and tab.is_visible(keep_clear_box) and marked(tab) == ["Kit"]
  }

  first.click("Start over")
  first.click("Begin")
  wait(500ms)
  for tab in [first, second] {
    expect shown_year(tab) == "0" and not is_ticked(tab, "Kit") and marked(tab).is_empty()
  }
}

test "a tab that missed an unticking clears nothing, and one that's behind drops its own tick" {
  set_time_limit(120s)
  (name, label) = each(("Faye", "Next year"), ("Hana", keep_clear_box))
  tab = open_saved(Record { ..no_chores(2, 2), ticked: Set.of([faye]) })
  tab.click(name)
  write_save(tab, no_chores(2, 2), is_heard: false)
  tab.click(label)
  expect has_notice(tab)
  expect shown_year(tab) == "2" and not tab.is_checked(keep_clear_box) and clearings(tab).is_empty()
}

test "a save from before there were ticks has none, and goes on as it would have" {
  set_time_limit(120s)
  tab = open_page()
  chores = `[null,null,null,{"plant":5,"work":"clear_vines"}]`
  write_save_text(tab, `{"gap":2,"past_chores":` + chores + `,"chore":null}`)
  tab.reload()
  expect shown_year(tab) == "4" and not is_ticked(tab, "Faye") and marked(tab).is_empty()
  expect journal(tab) == [
    "Year 3 You cleared Faye’s vines.",
    "Year 3 A vine found Faye.",
    "Year 2 A vine found Ivo.",
    "Year 1 A vine found Eli.",
  ]

  for _ in 0..4 { tab.click("Next year") }
  expect shown_year(tab) == "8" and headlines(tab).last() == "A vine found Faye."
  expect vines(tab) == ["Vines 20%"]
}

test "a save with no counts brings the notice even for a move that stood" {
  set_time_limit(120s)
  tab = open_page()
  tab.click("Next year")
  write_save(tab, no_chores(2, 2))
  expect shown_year(tab) == "2" and has_notice(tab)
}
