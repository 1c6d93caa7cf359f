import test_tabs { BrowserTab, becomes_true, css, role, wait }
import ../helpers { ada, hana, no_chores, open_saved, shown_year, text_of, write_save }
import ../rules/game { Record }

with test_tabs

fn tips_on_show(tab: BrowserTab) -> List<Text> { tab.texts(role(:tooltip)) }

test "a tip doesn't go on saying that a plant is starving once the years have moved on" {
  set_time_limit(120s)
  tab = open_saved(no_chores(2, 19))
  tab.click("Kit")
  tab.click("Let years run")
  tab.hover("Hana")
  wait(400ms)
  expect tips_on_show(tab) == ["A quamwood · Starving, 2 years in reserve · Vines 66%"]
  for (year, words) in [
    ("22", "A quamwood · Will starve this year · Vines 64%"),
    ("23", "A quamwood"),
  ] {
    expect becomes_true(2s, () => shown_year(tab) == year)
    expect tab.attribute(css(".roster [aria-label=Hana]"), "data-tip") == words
    expect tips_on_show(tab).all(tip => tip == words)
  }
}

type Change = running_years | replay | other_tab_year | other_tab_tick | other_tab_gap

test "whatever changes the race on show, no tip is left with other words than its plant's" {
  set_time_limit(400s)
  change = each(Change.all)
  tab = open_saved(no_chores(2, if change == :replay { 80 } else { 19 }))
  button = css(".roster [aria-label=Hana]")
  tab.click("Kit")
  if change == :replay { tab.click("Replay from the ground") }
  for is_by_keyboard in [false, true] {
    match change {
      :running_years => {
        write_save(tab, no_chores(2, 18))
        wait(1100ms)
        tab.click("Let years run")
      }
      :replay => tab.type("Year of the replay", "18")
      else => write_save(tab, no_chores(2, 19))
    }

    if change == :replay { tab.click("Play the replay") }
    tab.hover(css("h1"))
    if is_by_keyboard { tab.press_in("Gil", "tab") } else { tab.hover(button) }
    first_words = tab.attribute(button, "data-tip")
    var has_shown = false
    for moment in 0..12 {
      wait(100ms)
      if moment == 5 {
        match change {
          :other_tab_year => write_save(tab, no_chores(2, 23))
          :other_tab_tick => write_save(tab, Record { ..no_chores(2, 19), ticked: Set.of([hana]) })
          :other_tab_gap => write_save(tab, no_chores(5, 19))
          else => {}
        }
      }

      shown = tips_on_show(tab)
      has_shown = has_shown or not shown.is_empty()
      expect shown.all(tip => tip == tab.attribute(button, "data-tip"))
    }

    // The replay's years are shorter than the wait for a tip.
    expect tab.attribute(button, "data-tip") != first_words and (has_shown or change == :replay)
  }
}

test "on a phone, the mark fits beside three warnings" {
  set_time_limit(120s)
  tab = open_saved(Record { ..no_chores(4, 6), ticked: Set.of([ada]) })
  tab.resize(360, 740)
  expect tab.count(css(".roster [aria-label=Ada] .marks span")) == 4
  tile = tab.bounding_box(css(".roster [aria-label=Ada]"))
  for end in ["first", "last"] {
    mark = tab.bounding_box(css(".roster [aria-label=Ada] .marks span:{end}-child svg"))
    expect tile.x <= mark.x and mark.x + mark.width <= tile.x + tile.width and mark.width >= 9.0
  }
}

test "the roster warns of hunger and of old age in plants that aren't chosen" {
  set_time_limit(120s)
  (year, name, mark, news) = each(
    (13, "Eli", "starving", "Eli starved in the shade."),
    (33, "Bo", "worn_out", "Bo died of old age."),
  )
  tab = open_saved(no_chores(2, year))
  expect tab.count(css(".roster [aria-label={name}] .mark-{mark}")) == 1
  tab.click("Next year")
  expect tab.is_visible(news) and text_of(tab, ".roster [aria-label={name}] small") == "dead"
  expect tab.count(css(".roster [aria-label={name}] .marks *")) == 0
}
