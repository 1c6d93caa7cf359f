import test_tabs { BrowserTab, becomes_true, css, role, wait }
import ../helpers { open_saved, text_of, untended }

with test_tabs

fn tips_on_show(tab: BrowserTab) -> List<Text> { tab.texts(role(:tooltip)) }

test "a tip doesn't go on saying that a plant is starving once the years have moved on" {
  set_time_limit(120s)
  tab = open_saved(untended(2, 19))
  tab.click("Kit")
  tab.click("Let years run")
  tab.hover("Hana")
  wait(400ms)
  expect tips_on_show(tab) == ["A quamwood · Starving, 2 years in reserve · Vines 66%"]
  for (year, words) in [
    ("22", "A quamwood · Will starve this year · Vines 64%"),
    ("23", "A quamwood"),
  ] {
    expect becomes_true(2s, () => text_of(tab, ".year b") == year)
    expect tab.attribute(css(".roster [aria-label=Hana]"), "data-tip") == words
    expect tips_on_show(tab).all(tip => tip == words)
  }
}
