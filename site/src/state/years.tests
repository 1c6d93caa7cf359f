import test_tabs { BrowserTab, becomes_true, css, wait }
import ../helpers { no_chores, open_page, open_saved, shown_year, text_of, write_save }

with test_tabs

// Unlike `click`, this doesn't mind what the button says, or whether it's available.
fn click_run_button(tab: BrowserTab) {
  tab.hover(css(".run"))
  tab.pointer_down()
  tab.pointer_up()
}

// Hana's last chance is in year 22.
fn open_with_hana(first_year: Size) -> BrowserTab {
  tab = open_saved(no_chores(2, first_year))
  tab.click("Hana")
  tab
}

test "holding Pause past a plant's last chance doesn't starve it" {
  set_time_limit(120s)
  tab = open_with_hana(19)
  tab.click("Let years run")
  expect becomes_true(1s, () => shown_year(tab) == "21")
  tab.hover("Pause")
  tab.pointer_down()
  wait(2500ms)
  tab.pointer_up()
  wait(1s)
  expect shown_year(tab) is "21" | "22"
    and text_of(tab, ".roster [aria-label=Hana] small") != "dead"
}

test "a click just after the years stop does nothing, but a chore and Next year work at once" {
  set_time_limit(120s)
  tab = open_with_hana(19)
  tab.click("Let years run")
  expect becomes_true(2s, () => shown_year(tab) == "22")
  wait(200ms)
  click_run_button(tab)
  expect shown_year(tab) == "22" and tab.is_visible("Will starve this year")
  expect tab.is_visible("The years have stopped for Hana.")
  tab.click("Clear vines")
  tab.click("Next year")
  expect shown_year(tab) == "23" and text_of(tab, ".size span") == "2.57 m tall | 1.86 m wide"
}

test "a double press of Let years run passes one year, and the button is back in a second" {
  set_time_limit(120s)
  tab = open_with_hana(21)
  if each(false, true) {
    tab.double_click("Let years run")
  } else {
    tab.press_in("Let years run", "enter")
    wait(200ms)
    tab.press("enter")
  }

  expect shown_year(tab) == "22" and tab.is_visible("Will starve this year")
  expect tab.is_disabled("Let years run") and tab.is_focused("Let years run")
  wait(1500ms)
  expect not tab.is_disabled("Let years run")
  tab.press("enter")
  expect shown_year(tab) == "23" and tab.is_visible("Hana starved in the shade.")
}

test "a double click on Pause leaves the years paused" {
  set_time_limit(120s)
  tab = open_saved(no_chores(2, 40))
  tab.click("Ada")
  tab.click("Let years run")
  tab.double_click("Pause")
  wait(3s)
  expect shown_year(tab) == "41"
}

type Hand = mouse | finger | enter | space

// A key that's held goes on repeating, as a real one does.
fn hold_run_button(tab: BrowserTab, hand: Hand, time: Duration) {
  match hand {
    :mouse => {
      tab.hover(css(".run"))
      tab.pointer_down()
      wait(time)
      tab.pointer_up()
    }
    :finger => {
      tab.finger_down(css(".run"), 20.0, 10.0)
      wait(time)
      tab.finger_up()
    }
    :enter | :space => {
      tab.focus(css(".run"))
      tab.key_down(hand.name)
      for _ in 0..time.ms() / 500 {
        wait(500ms)
        tab.key_repeat(hand.name)
      }

      wait(Duration.from_ms(time.ms() % 500))
      tab.key_up(hand.name)
    }
  }
}

type Stop = trouble | pause | other_tab

test "no press that begins on Pause, or within a second of a stop, passes a year" {
  set_time_limit(400s)
  hand = each(Hand.all)
  tab = open_saved(no_chores(2, 1))
  tab.click("Faye")
  presses: List<(Stop, Duration, Duration)> = [
    (:trouble, -200ms, 0ms), (:trouble, -200ms, 300ms), (:trouble, -200ms, 2s),
    (:trouble, 50ms, 0ms), (:trouble, 50ms, 2s), (:trouble, 900ms, 0ms), (:trouble, 900ms, 200ms),
    (:pause, 900ms, 200ms), (:other_tab, 50ms, 0ms), (:other_tab, 900ms, 200ms),
  ]

  for (stop, lateness, held) in presses {
    // Year 2 comes at once, and a vine finds Faye in year 3.
    write_save(tab, no_chores(2, 1))
    hold_run_button(tab, hand, 0ms)
    expect shown_year(tab) == "2" and tab.is_visible("Pause")
    match stop {
      :trouble => wait(450ms + lateness)
      :pause => hold_run_button(tab, hand, 0ms)
      :other_tab => write_save(tab, no_chores(2, 4))
    }

    if stop != :trouble { wait(lateness) }
    expect tab.is_visible("Pause") == (lateness < 0ms)
    year_at_press = shown_year(tab)
    hold_run_button(tab, hand, held)
    wait(1100ms)
    expect shown_year(tab) == year_at_press and tab.is_visible("Let years run")
  }
}

test "the page says who the years stopped for until a control stops them, and not just a choice" {
  set_time_limit(120s)
  tab = open_with_hana(21)
  tab.click("Let years run")
  tab.click("Kit")
  expect tab.is_visible("The years have stopped for Hana.")
  tab.click("Cut back")
  tab.click("Cancel")
  expect not tab.is_visible("The years have stopped for Hana.")
}

test "Next year stops the years with no wait, and doesn't cut short the wait after Pause" {
  set_time_limit(120s)
  tab = open_saved(no_chores(2, 40))
  for label in ["Ada", "Let years run", "Next year"] { tab.click(label) }
  expect shown_year(tab) == "42" and not tab.is_disabled("Let years run")
  for label in ["Let years run", "Pause", "Next year"] { tab.click(label) }
  expect shown_year(tab) == "44" and tab.is_disabled("Let years run")
}

test "years that run to the end choose the winner, and stop for nobody" {
  set_time_limit(180s)
  ending = "Kit closed the gap | Left alone, it would have gone the same way."
  tab = open_saved(no_chores(2, 77))
  tab.click("Ada")
  tab.click("Let years run")
  wait(3s)
  expect shown_year(tab) == "80" and text_of(tab, ".story h2, .story em") == ending
  expect text_of(tab, ".who h2") == "Kit the sapodilla"
  expect not text_of(tab, ".bulletin").contains("The years have stopped")
  tab.click("Bo")
  expect text_of(tab, ".prospects").starts_with("Died of old age in year 34.")
  tab.reload()
  wait(1s)
  expect text_of(tab, ".story h2, .story em") == ending
  expect text_of(tab, ".who h2") == "Cleo the mahogany"
}

test "running years stop at Pause, and at Next year" {
  set_time_limit(120s)
  tab = open_page()
  tab.click("Let years run")
  tab.click("Pause")
  wait(2s)
  expect shown_year(tab) == "1"
  tab.click("Let years run")
  tab.click("Next year")
  wait(2s)
  expect shown_year(tab) == "3"
}

test "running years stop for each new trouble, and an ignored warning comes true" {
  set_time_limit(120s)
  tab = open_page()
  tab.click("Bo")
  tab.click("Let years run")
  wait(5s)
  expect tab.is_visible("The years have stopped for Bo.")
  expect text_of(tab, ".condition .trouble") == "Will snap in this year’s storm"
  expect tab.is_visible("A storm is due this year.")
  expect tab.count(css(".roster [aria-label=Bo] .mark-about_to_snap")) == 1
  expect tab.count(css(".roster [aria-label=Cleo] .marks *")) == 0
  tab.click("Next year")
  expect tab.is_visible("The storm snapped Bo.")
  expect not tab.is_visible("The years have stopped for Bo.")
}

test "running years stop for a starving plant's last chance, which can be taken or let go" {
  set_time_limit(180s)
  tab = open_saved(no_chores(2, 19))
  tab.click("Hana")
  tab.click("Let years run")
  wait(3s)
  expect shown_year(tab) == "22"
  expect tab.is_visible("Will starve this year")
    and tab.is_visible("The years have stopped for Hana.")
  if each(false, true) {
    tab.click("Clear vines")
    expect text_of(tab, ".prospects b") == "8.8% | 20 cm | 6 cm"
    tab.click("Next year")
    expect text_of(tab, ".size span") == "2.57 m tall | 1.86 m wide"
    expect text_of(tab, ".roster [aria-label=Hana] small") == "2.5 m"
  } else {
    tab.click("Let years run")
    wait(2s)
    expect tab.is_visible("Hana starved in the shade.")
  }

  expect shown_year(tab) == "23"
}

test "running years never starve the chosen plant, however late it was chosen" {
  set_time_limit(400s)
  (gap, last_chance, name) = each((2, 19, "Ada"), (2, 67, "Dov"), (8, 62, "Bo"))
  years_to_spare = each(1, 0)

  // The years start with a plant chosen that gives them no reason to stop.
  tab = open_saved(no_chores(gap, last_chance - years_to_spare - 1))
  tab.click(css(".roster .dead b", text: tab.texts(css(".roster .dead b"))[0]))
  tab.click("Let years run")
  tab.click(name)
  expect shown_year(tab) == "{last_chance - years_to_spare}" and tab.is_visible("Pause")
  wait(2s)
  expect shown_year(tab) == "{last_chance}" and tab.is_visible("Will starve this year")
  expect tab.is_visible("The years have stopped for {name}.")
}
