// Each real window has its own copy of the storage, which learns of another's saves a moment late.
// So here each is in a browser of its own, and the test carries the saves between them.
import json
import test_tabs { BrowserTab, css, open_blank_tab, wait }
import ../helpers { saved_race, text_of, untended }
import ../rules/game { Record }

with test_tabs

const notice = "That wasn’t done, because the race had moved on in another tab."
const box = "Keep it clear"

fn open_window(name: Str, record: Record) -> BrowserTab {
  tab = open_blank_tab(browser: name)
  tab.store(:local, "race", json.encode(record))
  tab.visit("/")
  tab.set_frame_rate(4)
  tab
}

// Ada is dead by year 40, so the years never stop for her.
fn open_windows() -> (BrowserTab, BrowserTab) {
  (first, second) = (open_window("first", untended(2, 40)), open_window("second", untended(2, 40)))
  first.click("Ada")
  second.click("Kit")
  (first, second)
}

fn carry(from: BrowserTab, to: BrowserTab, is_heard: Bool = true) {
  to.store(:local, "race", from.stored(:local, "race"), is_heard: is_heard)
}

fn start_over(tab: BrowserTab, gap: Int) {
  tab.click("Start over")
  tab.type("Gap number", "{gap}")
  tab.click("Begin")
}

fn year(tab: BrowserTab) -> Text { text_of(tab, ".year b") }
fn ticks(tab: BrowserTab) -> Int { tab.count(css(".mark-kept-clear")) }

test "the notice outlasts another tab's years, and a move that stood gets none, even once undone" {
  set_time_limit(240s)
  (first, second) = open_windows()
  first.click("Next year")
  carry(first, second, is_heard: false)
  start_over(second, 7)
  expect year(second) == "41" and saved_race(second) == untended(2, 41)
  expect second.is_visible(notice)
  for _ in 0..2 {
    first.click("Next year")
    carry(first, second)
  }

  expect year(second) == "43" and second.is_visible(notice)
  second.click("Next year")
  carry(second, first)
  for tab in [first, second] { expect year(tab) == "44" and not tab.is_visible(notice) }
  second.click(box)
  carry(second, first)
  first.click("Kit")
  expect first.is_checked(box)
  first.click(box)
  carry(first, second)
  for tab in [first, second] { expect ticks(tab) == 0 and not tab.is_visible(notice) }
}

test "a move that another window's running years save over gets the notice, until a reload" {
  set_time_limit(240s)
  (first, second) = open_windows()
  first.click("Let years run")
  carry(first, second)
  if each(false, true) { second.click(box) } else { start_over(second, 7) }
  expect not second.is_visible(notice)
  for later_year in ["42", "43", "44"] {
    wait(460ms)
    carry(first, second)
    expect year(second) == later_year and ticks(second) == 0 and second.is_visible(notice)
  }

  expect not first.is_visible(notice)
  second.reload()
  expect year(second) == "44" and not second.is_visible(notice)
}

test "a move that stops another window's running years stands, and neither gets a notice" {
  set_time_limit(240s)
  (first, second) = open_windows()
  first.click("Let years run")
  carry(first, second)
  start_over(second, 7)
  carry(second, first, is_heard: each(false, true))
  wait(3s)
  expect saved_race(first) == untended(7, 0)
  for tab in [first, second] { expect year(tab) == "0" and not tab.is_visible(notice) }
}
