import test_tabs { css }
import ../helpers { open_page, saved_race, untended }

with test_tabs

test "a bad or empty gap number gets a sentence under it, until it's mended" {
  set_time_limit(120s)
  advice = "Choose a number from 1 to 9999."
  tab = open_page()
  tab.click("Start over")
  expect not tab.is_visible(advice)
  gap = each(1, 9999)
  for mistake in ["0", "10000", "abc", ""] {
    tab.type("Gap number", mistake)
    expect tab.is_visible(advice) and tab.is_disabled("Begin")
    expect tab.bounding_box(css("#gap-mistake")).y > tab.bounding_box("Gap number").y
    tab.type("Gap number", "{gap}")
    expect not tab.is_visible(advice)
  }

  tab.click("Begin")
  expect saved_race(tab) == untended(gap, 0)
}
