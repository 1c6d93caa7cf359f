import test_tabs { BrowserTab, becomes_true, css, wait }
import ../helpers { open_saved, text_of, untended }

with test_tabs

fn year(tab: BrowserTab) -> Text { text_of(tab, ".year b") }

// Unlike `click`, this doesn't mind what the button says, or whether it's available.
fn click_run_button(tab: BrowserTab) {
  tab.hover(css(".run"))
  tab.pointer_down()
  tab.pointer_up()
}

// Hana's last chance is in year 22.
fn open_with_hana(first_year: Size) -> BrowserTab {
  tab = open_saved(untended(2, first_year))
  tab.click("Hana")
  tab
}

test "holding Pause past a plant's last chance doesn't starve it" {
  set_time_limit(120s)
  tab = open_with_hana(19)
  tab.click("Let years run")
  expect becomes_true(1s, () => year(tab) == "21")
  tab.hover("Pause")
  tab.pointer_down()
  wait(2500ms)
  tab.pointer_up()
  wait(1s)
  expect year(tab) is "21" | "22" and text_of(tab, ".roster [aria-label=Hana] small") != "dead"
}

test "a click just after the years stop does nothing, but a chore and Next year work at once" {
  set_time_limit(120s)
  tab = open_with_hana(19)
  tab.click("Let years run")
  expect becomes_true(2s, () => year(tab) == "22")
  wait(200ms)
  click_run_button(tab)
  expect year(tab) == "22" and tab.is_visible("Will starve this year")
  expect tab.is_visible("The years have stopped for Hana.")
  tab.click("Clear vines")
  tab.click("Next year")
  expect year(tab) == "23" and text_of(tab, ".size span") == "2.57 m tall | 1.86 m wide"
}

test "a double press of Let years run passes one year, and the button is back in a second" {
  set_time_limit(120s)
  tab = open_with_hana(21)
  if each(false, true) {
    tab.double_click("Let years run")
  } else {
    tab.press_in("Let years run", "enter")
    wait(200ms)
    tab.press("enter")
  }

  expect year(tab) == "22" and tab.is_visible("Will starve this year")
  expect tab.is_disabled("Let years run") and tab.is_focused("Let years run")
  wait(1500ms)
  expect not tab.is_disabled("Let years run")
  tab.press("enter")
  expect year(tab) == "23" and tab.is_visible("Hana starved in the shade.")
}

test "a double click on Pause leaves the years paused" {
  set_time_limit(120s)
  tab = open_saved(untended(2, 40))
  tab.click("Ada")
  tab.click("Let years run")
  tab.double_click("Pause")
  wait(3s)
  expect year(tab) == "41"
}
