// Each real window has its own copy of the storage, which learns of another's saves a moment late.
// So here each is in a browser of its own, and the test carries the saves between them.
import random
import test_tabs { BrowserTab, open_blank_tab, wait }
import ../helpers {
  has_notice, keep_clear_box, no_chores, saved_race, saved_text, shown_year, text_of, tick_count,
  write_save, write_save_text,
}
import ../rules/game { Record }

with test_tabs

fn open_window(name: Str, record: Record) -> BrowserTab {
  tab = open_blank_tab(browser: name)
  write_save(tab, record)
  tab.visit("/")
  tab.set_frame_rate(4)
  tab
}

// Ada is dead by year 40, so the years never stop for her.
fn open_windows() -> (BrowserTab, BrowserTab) {
  (first, second) =
    (open_window("first", no_chores(2, 40)), open_window("second", no_chores(2, 40)))
  first.click("Ada")
  second.click("Kit")
  (first, second)
}

fn carry(from: BrowserTab, to: BrowserTab, is_heard: Bool = true) {
  write_save_text(to, saved_text(from), is_heard: is_heard)
}

fn start_over(tab: BrowserTab, gap: Int) {
  tab.click("Start over")
  tab.type("Gap number", "{gap}")
  tab.click("Begin")
}

test "the notice outlasts another tab's years, and a move that stood gets none, even once undone" {
  set_time_limit(240s)
  (first, second) = open_windows()
  first.click("Next year")
  carry(first, second, is_heard: false)
  start_over(second, 7)
  expect shown_year(second) == "41" and saved_race(second) == no_chores(2, 41)
  expect has_notice(second)
  for _ in 0..2 {
    first.click("Next year")
    carry(first, second)
  }

  expect shown_year(second) == "43" and has_notice(second)
  second.click("Next year")
  carry(second, first)
  for tab in [first, second] { expect shown_year(tab) == "44" and not has_notice(tab) }
  second.click(keep_clear_box)
  carry(second, first)
  first.click("Kit")
  expect first.is_checked(keep_clear_box)
  first.click(keep_clear_box)
  carry(first, second)
  for tab in [first, second] { expect tick_count(tab) == 0 and not has_notice(tab) }
}

test "a move that another window's running years save over gets the notice, until a reload" {
  set_time_limit(240s)
  (first, second) = open_windows()
  first.click("Let years run")
  carry(first, second)
  if each(false, true) { second.click(keep_clear_box) } else { start_over(second, 7) }
  expect not has_notice(second)
  for later_year in ["42", "43", "44"] {
    wait(460ms)
    carry(first, second)
    expect shown_year(second) == later_year and tick_count(second) == 0 and has_notice(second)
  }

  expect not has_notice(first)
  second.reload()
  expect shown_year(second) == "44" and not has_notice(second)
}

test "the notice stays through a replay, which isn't a move" {
  set_time_limit(240s)
  tab = open_window("first", no_chores(2, 78))
  write_save(tab, no_chores(2, 80), is_heard: false)
  tab.click("Next year")
  wait(1s)
  tab.click("Replay from the ground")
  expect shown_year(tab) == "0" and has_notice(tab)
}

test "a move that stops another window's running years stands, and neither gets a notice" {
  set_time_limit(240s)
  (first, second) = open_windows()
  first.click("Let years run")
  carry(first, second)
  start_over(second, 7)
  carry(second, first, is_heard: each(false, true))
  wait(3s)
  expect saved_race(first) == no_chores(7, 0)
  for tab in [first, second] { expect shown_year(tab) == "0" and not has_notice(tab) }
}

// A save, and every move that went into it. A move is known by the step that made it.
data Version { text: Text?, race: Record?, moves: List<Int> }

fn version_in(tab: BrowserTab, moves: [Int]) -> Version {
  Version { text: saved_text(tab), race: saved_race(tab), moves }
}

type Step = tick | next_year | run_years | start_over | wait | hear | miss

const steps: [Step] = [
  :tick, :tick, :next_year, :run_years, :start_over, :wait, :wait, :hear, :hear, :hear, :hear,
  :miss,
]

test "however saves cross, a window has the notice just if its last move isn't in the save" {
  set_time_limit(400s)
  var rng = random.new(each(1, 2, 3, 4))
  tabs = ["first", "second"].map(name => open_window(name, no_chores(2, 0)))
  var latest = version_in(tabs[0], [])
  var copies = [copy latest, copy latest], last_moves: [Int?; 2] = [none, none]

  // A lost move is as good as made if the other window reached the very same race.
  var is_moot = [false, false]
  drawn = List.filled_by(40, _ => (rng.below(2), steps[rng.below(steps.size)]))
  for number, (who, step) in drawn + [(0, :hear), (1, :hear)] {
    tab = tabs[who]
    match step {
      :tick => tab.click(keep_clear_box)
      :next_year => tab.click("Next year")
      :run_years => {
        if tab.is_visible("Pause") or tab.is_disabled("Let years run") { continue }
        tab.click("Let years run")
      }
      :start_over => start_over(tab, 1 + number % 3)
      :wait => wait(460ms)
      :hear | :miss => {
        if latest.race == copies[who].race and latest.text != copies[who].text {
          is_moot[who] = true
        }

        // Storing the text that's there already sends no event, even if the page has missed it.
        copies[who] = latest
        write_save_text(tab, none, is_heard: false)
        write_save_text(tab, latest.text, is_heard: step == :hear)
      }
    }

    is_move = step is :tick | :next_year | :run_years | :start_over
    if is_move { (last_moves[who], is_moot[who]) = (number, false) }
    for writer, window in tabs {
      if saved_text(window) == copies[writer].text { continue }
      new_moves: List<Int> = if is_move and writer == who { [number] } else { [] }
      latest = version_in(window, copies[writer].moves + new_moves)
      copies[writer] = latest
    }

    if not is_move and step != :hear { continue }
    is_lost = last_moves[who] is some(move) and not copies[who].moves.has(move)
    expect is_moot[who] or has_notice(tab) == is_lost
    race = copies[who].race else panic("no step removes the save")
    expect shown_year(tab) == "{race.past_chores.size}" and tick_count(tab) == race.ticked.size
  }

  shown = tabs.map(tab => text_of(tab, ".year, .roster, .journal"))
  for tab in tabs { tab.reload() }
  expect tabs.map(tab => text_of(tab, ".year, .roster, .journal")) == shown and shown[0] == shown[1]
}
