import test_tabs { BrowserTab, css, wait }
import ./helpers {
  headlines, no_chores, open_page, open_saved, shown_light, shown_year, text_of, width_of,
}

with test_tabs

test "the first game in README.md runs as shown" {
  set_time_limit(400s)
  tab = open_page()
  tab.set_frame_rate(1)
  tab.click("Juno")
  expect text_of(tab, ".prospects")
    .starts_with("Its five leaves average 21.3% of full daylight, and it needs 1.2%.")
  tab.click("Let years run")
  wait(5s)
  expect shown_year(tab) == "8" and tab.is_visible("The years have stopped for Juno.")
  expect tab.is_visible("Leans 12°, could snap")
  tab.click("Stake")
  expect headlines(tab).has("You staked Juno.")
  tab.click("Let years run")
  wait(5s)
  expect shown_year(tab) == "15" and headlines(tab).has("A vine found Juno.")
  expect shown_light(tab) == "15.0%"
  tab.click("Clear vines")
  expect shown_light(tab) == "16.7%"
  tab.click("Let years run")
  wait(31s)
  expect shown_year(tab) == "80" and tab.is_visible("Juno closed the gap")
  expect tab.is_visible("Left alone, it would have gone to Kit.")
  tab.click("Replay from the ground")
  expect shown_year(tab) == "0"
}

test "the page and its dialogs fit a phone" {
  set_time_limit(120s)
  tab = open_page()
  tab.resize(360, 740)
  wait(1s)
  expect not tab.overflows_horizontally(css("html"))
  expect not tab.overflows_horizontally(css(".sun-controls"))
  expect width_of(tab, "table") <= 312.0
  tab.click("Transplant")
  expect not tab.overflows_horizontally(css("dialog"))
}

test "no run of random steps breaks the page" {
  set_time_limit(180s)
  tab = open_page()
  tab.run_random_steps(60)
  expect tab.count(css(".roster button")) == 12
}

// Whether all of something is inside the dialog, which is itself inside the screen.
fn is_in_view(tab: BrowserTab, selector: Str) -> Bool {
  (box, frame) = (tab.bounding_box(css(selector)), tab.bounding_box(css("dialog")))
  0.0 <= frame.y <= box.y
    and box.y + box.height <= frame.y + frame.height <= 740.0
    and 0.0 <= box.x
    and box.x + box.width <= 360.0
}

fn has_buttons_in_view(tab: BrowserTab) -> Bool {
  is_in_view(tab, "dialog footer button:not(.primary)") and is_in_view(tab, "dialog .primary")
}

test "on a phone, both dialogs keep their buttons and their skies in view" {
  set_time_limit(240s)
  tab = open_saved(no_chores(2, 12))
  tab.resize(360, 740)
  tab.click("Hana")
  tab.click("Transplant")
  wait(1s)
  expect has_buttons_in_view(tab) and is_in_view(tab, "#plan") and is_in_view(tab, "#preview")
  tab.click("Cancel")
  tab.click("Cut back")
  wait(1s)
  expect has_buttons_in_view(tab) and is_in_view(tab, "#preview")
  tab.click("Show all")
  expect has_buttons_in_view(tab) and is_in_view(tab, "#preview")
  tab.click(css(".offers label:last-child"))
  expect has_buttons_in_view(tab) and not tab.is_disabled("Cut it back")
  expect not tab.overflows_horizontally(css("dialog"))
    and not tab.overflows_horizontally(css(".offers"))
}

fn has_whole_sun_lines(tab: BrowserTab) -> Bool {
  not tab.overflows_horizontally(css(".sun-controls, .sun-controls label, .sun-controls span"))
    and not tab.overflows_horizontally(css("html"))
}

fn is_beside(tab: BrowserTab, left_target: Str, right_target: Str) -> Bool {
  (left, right) = (tab.bounding_box(left_target), tab.bounding_box(right_target))
  0.0 <= right.x - (left.x + left.width) <= 20.0 and (right.y - left.y).abs() < 8.0
}

test "a long day's sunshine is whole, and Start over is beside Next year" {
  set_time_limit(180s)
  tab = open_saved(no_chores(2, 60))
  tab.click("Kit")
  tab.type("Day of the year", "272")
  expect text_of(tab, ".day span") == "September 30 · 10 h 12 min of sun"
  for width in [320, 360, 1000, 1024] {
    tab.resize(width, 800)
    expect has_whole_sun_lines(tab) and is_beside(tab, "Next year", "Start over")
  }
}

test "at every width, the longest lines over the sliders are whole, and the buttons stay together" {
  set_time_limit(400s)
  tab = open_saved(no_chores(2, 60))
  tab.click("Kit")
  tab.type("Day of the year", "272")
  tab.type("Time of day", "460")
  expect text_of(tab, ".sun-controls span")
    == "7:40 am · in a neighbor’s shade | September 30 · 10 h 12 min of sun"

  // A layout is tightest at the first width that has it, which is one past a whole rem.
  var widths: List<Int> = [320]
  for rems in 20..=72 { widths.push(16 * rems + 1) }
  for width in widths {
    tab.resize(width, 500)
    expect has_whole_sun_lines(tab)
    expect is_beside(tab, "Let years run", "Next year")
      and is_beside(tab, "Next year", "Start over")
  }
}

test "on a laptop, the box and the roster are both on the first screen" {
  set_time_limit(120s)
  tab = open_page()
  tab.resize(1280, 720)
  for part in [".lookout", ".roster"] {
    frame = tab.bounding_box(css(part))
    expect frame.y + frame.height <= 720.0
  }
}
