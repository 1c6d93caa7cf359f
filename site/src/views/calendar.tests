import test_tabs
import ../helpers { open_page, text_of }

with test_tabs

test "a year gives the growth that was promised" {
  set_time_limit(120s)
  tab = open_page()
  expect text_of(tab, ".roster [aria-pressed=true] small") == "1.0 m"
  expect text_of(tab, ".prospects b") == "21.9% | 59 cm | 19 cm"
  tab.click("Next year")
  expect text_of(tab, ".year") == "Year 1 of 80"
  expect text_of(tab, ".roster [aria-pressed=true] small") == "1.6 m"
}
