import test_tabs { BrowserTab, css, wait }
import ../helpers {
  headlines, journal, keep_clear_box, no_chores, open_page, open_saved, shown_light, shown_year,
  text_of,
}

with test_tabs

pub fn tick(tab: BrowserTab, name: Str) {
  tab.click(name)
  expect not tab.is_checked(keep_clear_box)
  tab.click(keep_clear_box)
  expect tab.is_checked(keep_clear_box)
}

pub fn is_ticked(tab: BrowserTab, name: Str) -> Bool {
  tab.click(name)
  tab.is_checked(keep_clear_box)
}

pub fn clearings(tab: BrowserTab) -> List<Text> {
  journal(tab).filter(it => it.contains("cleared"))
}

fn tip(tab: BrowserTab, name: Str) -> Text {
  tab.attribute(css(".roster [aria-label={name}]"), "data-tip") else panic("it has no tip")
}

// The plants that have the roster's mark, which have to be just those whose tips say so.
pub fn marked(tab: BrowserTab) -> List<Text> {
  names = tab.texts(css(".roster b"))
  found = names.filter(name => tab.count(css(".roster [aria-label={name}] .mark-kept-clear")) == 1)
  expect found == names.filter(name => tip(tab, name).ends_with(" · Kept clear"))
  found
}

pub fn vines(tab: BrowserTab) -> List<Text> {
  tab.texts(css(".condition li")).filter(it => it.starts_with("Vines"))
}

test "a tick clears its own plant's vines at once, and unticking brings none back" {
  set_time_limit(120s)
  tab = open_saved(no_chores(2, 12))
  tab.click("Hana")
  expect vines(tab) == ["Vines 65%"] and shown_light(tab) == "8.6%"
  tick(tab, "Hana")
  expect vines(tab).is_empty() and text_of(tab, ".prospects b") == "15.8% | 2.12 m | 1.78 m"
  expect text_of(tab, ".done span") == "You cleared Hana’s vines."
  expect headlines(tab).last() == "You cleared Hana’s vines." and tab.is_disabled("Stake")
  expect marked(tab) == ["Hana"]
  expect tip(tab, "Hana") == "A quamwood · Will snap in this year’s storm · Kept clear"
  expect not is_ticked(tab, "Faye") and is_ticked(tab, "Hana")
  tab.click(keep_clear_box)
  expect not tab.is_checked(keep_clear_box)
    and shown_light(tab) == "15.8%"
    and marked(tab).is_empty()
}

test "a clearing that's taken back waits for next year, even after a reload" {
  set_time_limit(120s)
  tab = open_saved(no_chores(2, 12))
  tick(tab, "Hana")
  tab.click("Take it back")
  expect tab.is_checked(keep_clear_box)
    and vines(tab) == ["Vines 65%"]
    and shown_light(tab) == "8.6%"
  tab.reload()
  expect is_ticked(tab, "Hana") and vines(tab) == ["Vines 65%"] and shown_light(tab) == "8.6%"
  tab.click("Next year")
  expect shown_year(tab) == "13" and text_of(tab, ".size span") == "1.99 m tall | 1.68 m wide"
  expect vines(tab).is_empty() and shown_light(tab) == "16.0%"
  expect clearings(tab) == ["Year 13 You cleared Hana’s vines."]
}

test "after taking a clearing back, the player can clear by hand or tick anew" {
  set_time_limit(120s)
  tab = open_page()
  tick(tab, "Hana")
  tab.click("Take it back")
  expect vines(tab) == ["Vines 25%"]
  clicks: List<Text> = each(["Clear vines"], [keep_clear_box, keep_clear_box])
  for label in clicks { tab.click(label) }
  expect tab.is_checked(keep_clear_box) and journal(tab) == ["Year 0 You cleared Hana’s vines."]
}

test "a tick saves a plant that would starve this year" {
  set_time_limit(120s)
  tab = open_saved(no_chores(2, 22))
  tab.click("Hana")
  expect tab.is_visible("Will starve this year") and shown_light(tab) == "4.7%"
  tick(tab, "Hana")
  expect not tab.is_visible("Will starve this year") and shown_light(tab) == "8.8%"
  tab.click("Next year")
  expect shown_year(tab) == "23" and text_of(tab, ".size span") == "2.57 m tall | 1.86 m wide"
  expect text_of(tab, ".roster [aria-label=Hana] small") == "2.5 m"
}

test "running years pass a vine that's cleared, and stop for the next trouble" {
  set_time_limit(120s)
  tab = open_page()
  tick(tab, "Faye")
  expect journal(tab).is_empty()
  tab.click("Let years run")
  wait(6s)
  expect shown_year(tab) == "8" and tab.is_visible("The years have stopped for Faye.")
  expect text_of(tab, ".condition li") == "Leans 12°, could snap" and shown_light(tab) == "22.4%"
  expect text_of(tab, ".size span") == "5.11 m tall | 2.27 m wide"
  expect headlines(tab)
    == ["The storm snapped Ada, Bo and Gil.", "A vine found Faye.", "You cleared Faye’s vines."]
  expect journal(tab).filter(line => line.starts_with("Year 3 "))
    == ["Year 3 You cleared Faye’s vines.", "Year 3 A vine found Faye."]
}

test "a tick that clears vines doesn't stop the running years" {
  set_time_limit(120s)
  tab = open_page()
  tab.click("Let years run")
  tick(tab, "Hana")
  expect clearings(tab) == ["Year 1 You cleared Hana’s vines."] and tab.is_visible("Pause")
  wait(500ms)
  expect shown_year(tab) == "2"
}

test "a tick that clears the vine that the years stopped for takes the notice away" {
  set_time_limit(120s)
  tab = open_saved(no_chores(2, 2))
  tab.click("Faye")
  tab.click("Let years run")
  tick(tab, "Kit")
  expect tab.is_visible("The years have stopped for Faye.")
  tick(tab, "Faye")
  expect not tab.is_visible("The years have stopped for Faye.")
}

test "running years stop for a ticked plant's vine if the chore went to another" {
  set_time_limit(120s)
  tab = open_saved(no_chores(2, 2))
  tab.click("Stake")
  for name in ["Eli", "Faye"] { tick(tab, name) }
  expect clearings(tab).is_empty()
  tab.click("Let years run")
  wait(2s)
  expect shown_year(tab) == "3" and tab.is_visible("The years have stopped for Faye.")
  expect vines(tab) == ["Vines 20%"] and clearings(tab) == ["Year 3 You cleared Eli’s vines."]
  tab.click("Next year")
  expect vines(tab).is_empty() and headlines(tab) == ["You cleared Faye’s vines."]
}

test "ticked plants are cleared though they aren't chosen, and the chosen one isn't" {
  set_time_limit(120s)
  tab = open_page()
  for name in ["Ivo", "Faye"] { tick(tab, name) }
  tab.click("Eli")
  for _ in 0..4 { tab.click("Next year") }
  expect journal(tab) == [
    "Year 3 You cleared Faye’s vines.", "Year 3 A vine found Faye.",
    "Year 2 You cleared Ivo’s vines.", "Year 2 A vine found Ivo.", "Year 1 A vine found Eli.",
  ]

  expect vines(tab) == ["Vines 38%"]
}

test "a plant that's ticked in year 0 can win, and the replay tells of its clearing" {
  set_time_limit(400s)
  tab = open_page()
  tick(tab, "Juno")
  for _ in 0..80 { tab.click("Next year") }
  for is_reloaded in [false, true] {
    if is_reloaded { tab.reload() }
    wait(1s)
    tab.click("Juno")
    expect clearings(tab) == ["Year 15 You cleared Juno’s vines."]
    expect text_of(tab, ".story h2") == "Juno closed the gap"
    expect text_of(tab, ".size span") == "28.91 m tall | 16.78 m wide"
    expect tab.is_visible("Left alone, it would have gone to Kit.")
      and not tab.is_visible(keep_clear_box)
    expect marked(tab).is_empty()
    tab.click("Replay from the ground")
    tab.type("Year of the replay", "15")
    expect headlines(tab) == ["A vine found Juno.", "You cleared Juno’s vines."]
    expect not tab.is_visible(keep_clear_box) and marked(tab).is_empty()
  }
}

test "the box works by the keyboard, keeps the focus, and fits a phone" {
  set_time_limit(120s)
  tab = open_page()
  tab.resize(360, 740)
  tab.click("Hana")
  tab.focus("Cut back")
  tab.press("tab")
  tab.press("space")
  expect tab.is_checked(keep_clear_box) and tab.is_focused(keep_clear_box) and vines(tab).is_empty()
  expect not tab.overflows_horizontally(css("html"))
  expect not tab.overflows_horizontally(css(".keep-clear"))
  expect tab.bounding_box(css(".keep-clear label")).height >= 24.0
  tab.press("space")
  expect not tab.is_checked(keep_clear_box) and tab.is_focused(keep_clear_box)
}
