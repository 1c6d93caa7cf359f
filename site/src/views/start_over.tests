import test_tabs { css }
import ../helpers { no_chores, open_page, saved_race, shown_year, text_of }

with test_tabs

test "a bad or empty gap number gets a sentence under it, until it's mended" {
  set_time_limit(120s)
  advice = "Choose a number from 1 to 9999."
  tab = open_page()
  tab.click("Start over")
  expect not tab.is_visible(advice)
  gap = each(1, 9999)
  for mistake in ["0", "10000", "abc", ""] {
    tab.type("Gap number", mistake)
    expect tab.is_visible(advice) and tab.is_disabled("Begin")
    expect tab.bounding_box(css("#gap-mistake")).y > tab.bounding_box("Gap number").y
    tab.type("Gap number", "{gap}")
    expect not tab.is_visible(advice)
  }

  tab.click("Begin")
  expect saved_race(tab) == no_chores(gap, 0)
}

test "starting over needs a real gap number, and Cancel loses nothing" {
  set_time_limit(120s)
  tab = open_page()
  tab.click("Next year")
  tab.click("Start over")
  for mistake in ["", "0", "oak"] {
    tab.type("Gap number", mistake)
    expect tab.is_disabled("Begin")
  }

  tab.click("Any gap")
  expect not tab.is_disabled("Begin")
  tab.click("Cancel")
  expect shown_year(tab) == "1"
  tab.click("Start over")
  expect tab.value("Gap number") == "2"
  tab.type("Gap number", "1")
  tab.click("Begin")
  tab.reload()
  expect shown_year(tab) == "0" and text_of(tab, ".who h2") == "Cleo the trumpet tree"
}
