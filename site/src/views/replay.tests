import test_tabs { css, wait }
import ../helpers { journal, no_chores, open_page, open_saved, saved_text, shown_year, text_of }

with test_tabs

test "the replay looks up at each year as it was, and changes nothing" {
  set_time_limit(180s)
  first = open_page()
  seedlings = text_of(first, ".roster small")
  figures = text_of(first, ".leaves b, .prospects, .ring-count")
  sky = first.attribute(css("#sky"), "aria-label")
  first.close()
  tab = open_saved(no_chores(2, 80))
  saved = saved_text(tab)
  tab.click("Replay from the ground")
  tab.click("Pause the replay")
  wait(3s)
  expect shown_year(tab) == "0" and text_of(tab, ".roster small") == seedlings
  expect text_of(tab, ".leaves b, .prospects, .ring-count") == figures
  expect tab.attribute(css("#sky"), "aria-label") == sky
  expect journal(tab).is_empty()
  box = tab.bounding_box(css("#scene"))
  expect tab.color_at(css("#scene"), box.width / 2.0, box.height / 2.0).b > 200
  tab.type("Year of the replay", "77")
  tab.click("Play the replay")
  wait(3s)
  expect shown_year(tab) == "80" and tab.is_visible("Play the replay")
  expect journal(tab).size > 10
  tab.click("Stand up")
  expect tab.is_visible("Kit closed the gap") and saved_text(tab) == saved
}

test "starting over in the middle of a replay ends it" {
  set_time_limit(120s)
  tab = open_saved(no_chores(2, 80))
  tab.click("Replay from the ground")
  tab.click("Start over")
  tab.click("Begin")
  wait(3s)
  expect shown_year(tab) == "0" and tab.count(css(".replay")) == 0
  expect not tab.is_disabled("Stake")
}

test "a click on Pause the replay that comes after its last year starts it again" {
  set_time_limit(180s)
  tab = open_saved(no_chores(2, 80))
  tab.click("Replay from the ground")
  tab.type("Year of the replay", "79")
  tab.click("Play the replay")
  tab.hover("Pause the replay")
  tab.pointer_down()
  wait(500ms)
  expect shown_year(tab) == "80"
  tab.pointer_up()
  expect shown_year(tab) == "0" and tab.is_visible("Pause the replay")
}
