import test_tabs { BrowserTab, TestColor, css, wait }
import ../helpers { open_page, open_saved, text_of, untended }
import ../rules/game { Game }

with test_tabs

// Counts the pale bands on a line from the pith to the bark.
fn count_painted_rings(tab: BrowserTab) -> Int {
  middle = tab.bounding_box(css("#rings")).width / 2.0
  var count = 0, was_pale = false
  for offset in 0..(middle - 1.0).to_int_clamped() {
    is_pale = tab.color_at(css("#rings"), middle + F64(offset), middle).r > 150
    if is_pale and not was_pale { count += 1 }
    was_pale = is_pale
  }

  count
}

test "a year adds one ring to the slice, and to its caption" {
  set_time_limit(120s)
  tab = open_page()
  expect count_painted_rings(tab) == 5
  tab.click("Next year")
  wait(1s)
  expect count_painted_rings(tab) == 6

  // Five rings of 0.8 mm and one of 6.1 mm make a radius of 10.1 mm.
  caption = "6 rings: 5 from the giant’s shade and 1 since. The trunk is 2.0 cm across"
  expect text_of(tab, ".ring-count").starts_with(caption)
}

test "the chosen plant's line passes through its height in each year" {
  set_time_limit(120s)
  tab = open_saved(untended(2, 30))
  tab.click("Kit")
  wait(1s)
  game = Game.restore(untended(2, 30))
  box = tab.bounding_box(css("#heights"))
  for year in [5, 20, 30] {
    x = 40.0 + (box.width - 60.0) * F64(year) / 80.0
    y = (box.height - 24.0) * (1.0 - F64(game.stand_in(year).plants[10].height) / 3500.0)
    expect tab.color_at(css("#heights"), x, y) == TestColor { r: 0x35, g: 0xb8, b: 0x96, a: 255 }
  }
}

test "the journal has the latest first, and forgets a chore that's taken back" {
  tab = open_page()
  expect tab.count(css(".journal li")) == 0
  tab.click("Stake")
  tab.click("Next year")
  tab.click("Hana")
  tab.click("Stake")
  tab.click("Take it back")
  tab.click("Clear vines")
  chores = tab.texts(css(".journal li")).filter(entry => entry.contains("You"))
  expect chores == ["Year 1 You cleared Hana’s vines.", "Year 0 You staked Cleo."]
}
