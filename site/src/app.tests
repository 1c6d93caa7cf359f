import test_tabs { css, wait }
import ./helpers { open_page }

with test_tabs

test "the page and its dialogs fit a phone" {
  set_time_limit(120s)
  tab = open_page()
  tab.resize(360, 740)
  wait(1s)
  expect not tab.overflows_horizontally(css("html"))
  expect not tab.overflows_horizontally(css(".sun-controls"))
  expect tab.bounding_box(css("table")).width <= 312.0
  tab.click("Transplant")
  expect not tab.overflows_horizontally(css("dialog"))
}

test "no run of random steps breaks the page" {
  set_time_limit(180s)
  tab = open_page()
  tab.run_random_steps(60)
  expect tab.count(css(".roster button")) == 12
}
