import test_tabs { css, wait }
import ../helpers { open_page, sky_color, sky_position, text_of, width_of }
import ../rules/space { Vec }

with test_tabs

test "the sun reaches the floor near noon in March, but not in December" {
  set_time_limit(120s)
  tab = open_page()
  tab.type("Day of the year", "79")

  // The opening is about 48 degrees across, and the sun moves 15 degrees in an hour. So 19 beams
  // come straight in, and the other 52 each give two hundredths of their ten minutes.
  expect tab.count(css(".hour rect[opacity='1']")) == 19
  expect text_of(tab, ".day span") == "March 21 · 3 h 20 min of sun"
  expect text_of(tab, ".hour span") == "11:10 am · full sun"
  tab.type("Time of day", "420")
  expect text_of(tab, ".hour span") == "7:00 am · in the forest’s shade"
  tab.type("Time of day", "330")
  expect text_of(tab, ".hour span") == "5:30 am · the sun is down"

  // Two hundredths of an eleven-hour day filter through the forest.
  tab.type("Day of the year", "354")
  expect text_of(tab, ".day span") == "December 21 · 13 min of sun"
  expect tab.count(css(".hour rect[opacity='1']")) == 0
}

test "the sun's path is gold across the opening, and dull behind the trees" {
  set_time_limit(120s)
  tab = open_page()
  tab.type("Day of the year", "79")
  tab.type("Time of day", "330")
  wait(500ms)
  expect sky_color(tab, sun.direction(79, 720), picture: "#sun").r == 255
  expect sky_color(tab, sun.direction(79, 500), picture: "#sun").r < 170
}

test "dragging the sun sets the day and the hour, until the drag ends" {
  set_time_limit(120s)
  tab = open_page()
  (x, y) = sky_position(width_of(tab, "#sun"), sun.direction(79, 840))
  tab.point_at(css("#sun"), 100.0, 100.0)
  tab.pointer_down()
  tab.point_at(css("#sun"), x, y)
  tab.pointer_up()
  tab.point_at(css("#sun"), 200.0, 100.0)
  expect text_of(tab, ".sun-controls b") == "2:00 pm | March 21"
}

test "tracing the day comes back to where it began, unless the hour is moved" {
  set_time_limit(120s)
  tab = open_page()
  tab.click("Trace the day")
  wait(3s)
  expect text_of(tab, ".hour b").ends_with("pm")
  wait(10s)
  expect text_of(tab, ".hour b") == "11:10 am"
  tab.click("Trace the day")
  tab.type("Time of day", "600")
  wait(2s)
  expect text_of(tab, ".hour b") == "10:00 am"
}

test "December's sun is below the middle of the sky at noon, and to its right in the morning" {
  set_time_limit(120s)
  tab = open_page()
  tab.type("Day of the year", "354")

  // At noon it's 40 degrees south of overhead. Its ring is 7.5 pixels from its center.
  for (minute, east, north) in [(720, 0.0, -0.649), (540, 0.649, -0.570)] {
    (x, y) = sky_position(width_of(tab, "#sun"), Vec { east, north })
    expect tab.color_at(css("#sun"), x, y + 7.5).a == 0
    tab.type("Time of day", "{minute}")
    wait(500ms)
    expect tab.color_at(css("#sun"), x, y + 7.5).a > 150
  }
}

test "a right click on the sky leaves the sun where it is" {
  set_time_limit(120s)
  tab = open_page()
  tab.right_click(css("#sun"))
  expect text_of(tab, ".sun-controls b") == "11:10 am | April 20"
}
