import test_tabs { BrowserTab, css, wait }
import ./helpers { open_page, open_saved, untended }

with test_tabs

test "the page and its dialogs fit a phone" {
  set_time_limit(120s)
  tab = open_page()
  tab.resize(360, 740)
  wait(1s)
  expect not tab.overflows_horizontally(css("html"))
  expect not tab.overflows_horizontally(css(".sun-controls"))
  expect tab.bounding_box(css("table")).width <= 312.0
  tab.click("Transplant")
  expect not tab.overflows_horizontally(css("dialog"))
}

test "no run of random steps breaks the page" {
  set_time_limit(180s)
  tab = open_page()
  tab.run_random_steps(60)
  expect tab.count(css(".roster button")) == 12
}

// Whether all of something is inside the dialog, which is itself inside the screen.
fn is_in_view(tab: BrowserTab, selector: Str) -> Bool {
  (box, frame) = (tab.bounding_box(css(selector)), tab.bounding_box(css("dialog")))
  0.0 <= frame.y <= box.y
    and box.y + box.height <= frame.y + frame.height <= 740.0
    and 0.0 <= box.x
    and box.x + box.width <= 360.0
}

fn has_buttons_in_view(tab: BrowserTab) -> Bool {
  is_in_view(tab, "dialog footer button:not(.primary)") and is_in_view(tab, "dialog .primary")
}

test "on a phone, both dialogs keep their buttons and their skies in view" {
  set_time_limit(240s)
  tab = open_saved(untended(2, 12))
  tab.resize(360, 740)
  tab.click("Hana")
  tab.click("Transplant")
  wait(1s)
  expect has_buttons_in_view(tab) and is_in_view(tab, "#plan") and is_in_view(tab, "#preview")
  tab.click("Cancel")
  tab.click("Cut back")
  wait(1s)
  expect has_buttons_in_view(tab) and is_in_view(tab, "#preview")
  tab.click("Show all")
  expect has_buttons_in_view(tab) and is_in_view(tab, "#preview")
  tab.click(css(".offers label:last-child"))
  expect has_buttons_in_view(tab) and not tab.is_disabled("Cut it back")
  expect not tab.overflows_horizontally(css("dialog"))
    and not tab.overflows_horizontally(css(".offers"))
}
