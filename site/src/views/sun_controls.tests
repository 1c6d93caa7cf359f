import test_tabs { css, wait }
import ../helpers { open_page, text_of }

with test_tabs

test "the sun reaches the floor near noon in March, but not in December" {
  set_time_limit(120s)
  tab = open_page()
  tab.type("Day of the year", "79")

  // The opening is about 48 degrees across, and the sun moves 15 degrees in an hour. So 19 beams
  // come straight in, and the other 52 each give two hundredths of their ten minutes.
  expect tab.count(css(".hour rect[opacity='1']")) == 19
  expect text_of(tab, ".day span") == "March 21 · 3 h 20 min of sun"
  expect text_of(tab, ".hour span") == "11:10 am · full sun"
  tab.type("Time of day", "420")
  expect text_of(tab, ".hour span") == "7:00 am · in the forest’s shade"
  tab.type("Time of day", "330")
  expect text_of(tab, ".hour span") == "5:30 am · the sun is down"

  // Two hundredths of an eleven-hour day filter through the forest.
  tab.type("Day of the year", "354")
  expect text_of(tab, ".day span") == "December 21 · 13 min of sun"
  expect tab.count(css(".hour rect[opacity='1']")) == 0
}

test "tracing the day comes back to where it began, unless the hour is moved" {
  set_time_limit(120s)
  tab = open_page()
  tab.click("Trace the day")
  wait(3s)
  expect text_of(tab, ".hour b").ends_with("pm")
  wait(10s)
  expect text_of(tab, ".hour b") == "11:10 am"
  tab.click("Trace the day")
  tab.type("Time of day", "600")
  wait(2s)
  expect text_of(tab, ".hour b") == "10:00 am"
}
