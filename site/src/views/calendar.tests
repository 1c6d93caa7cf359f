import test_tabs { css, wait }
import ../helpers { open_page, open_saved, shown_year, text_of, untended }

with test_tabs

test "a year gives the growth that was promised" {
  set_time_limit(120s)
  tab = open_page()
  expect text_of(tab, ".roster [aria-pressed=true] small") == "1.0 m"
  expect text_of(tab, ".prospects b") == "21.9% | 59 cm | 19 cm"
  tab.click("Next year")
  expect text_of(tab, ".year") == "Year 1 of 80"
  expect text_of(tab, ".roster [aria-pressed=true] small") == "1.6 m"
}

test "running years stop at Pause, and at Next year" {
  set_time_limit(120s)
  tab = open_page()
  tab.click("Let years run")
  tab.click("Pause")
  wait(2s)
  expect shown_year(tab) == "1"
  tab.click("Let years run")
  tab.click("Next year")
  wait(2s)
  expect shown_year(tab) == "3"
}

test "running years stop for each new trouble, and an ignored warning comes true" {
  set_time_limit(120s)
  tab = open_page()
  tab.click("Bo")
  tab.click("Let years run")
  wait(5s)
  expect tab.is_visible("The years have stopped for Bo.")
  expect text_of(tab, ".condition .trouble") == "Will snap in this year’s storm"
  expect tab.is_visible("A storm is due this year.")
  expect tab.count(css(".roster [aria-label=Bo] .mark-about_to_snap")) == 1
  expect tab.count(css(".roster [aria-label=Cleo] .marks *")) == 0
  tab.click("Next year")
  expect tab.is_visible("The storm snapped Bo.")
  expect not tab.is_visible("The years have stopped for Bo.")
}

test "a starving plant's reserve counts down, and running years stop when it dies" {
  set_time_limit(120s)
  tab = open_saved(untended(2, 10))
  tab.click("Eli")
  for reserve in ["3 years", "2 years", "1 year"] {
    expect text_of(tab, ".condition li:first-child") == "Starving, {reserve} in reserve"
    tab.click("Next year")
    wait(1s)
  }

  expect text_of(tab, ".condition li:first-child") == "Will starve this year"
  expect tab.count(css(".roster [aria-label=Eli] .mark-starving")) == 1
  tab.click("Let years run")
  wait(2s)
  expect shown_year(tab) == "14" and tab.is_visible("Eli starved in the shade.")
  expect text_of(tab, ".prospects").starts_with("Starved in year 14.")
  expect text_of(tab, ".choices small") == "It’s dead | It’s dead | It’s dead | It’s dead"
}

test "the roster warns of hunger and of old age in plants that aren't chosen" {
  set_time_limit(120s)
  (year, name, mark, news) = each(
    (13, "Eli", "starving", "Eli starved in the shade."),
    (33, "Bo", "worn_out", "Bo died of old age."),
  )
  tab = open_saved(untended(2, year))
  expect tab.count(css(".roster [aria-label={name}] .mark-{mark}")) == 1
  tab.click("Next year")
  expect tab.is_visible(news) and text_of(tab, ".roster [aria-label={name}] small") == "dead"
  expect tab.count(css(".roster [aria-label={name}] .marks *")) == 0
}

test "a dying plant is told only the fate that it will meet" {
  set_time_limit(120s)
  (gap, year, name, warning, news) = each(
    (7, 37, "Bo", "Will starve this year", "Bo and Dov starved in the shade."),
    (21, 32, "Luz", "Will die of old age this year", "Luz died of old age."),
  )
  tab = open_saved(untended(gap, year))
  tab.click(name)
  expect tab.texts(css(".condition li")).filter(it => it.starts_with("Will")) == [warning]
  tab.click("Next year")
  expect tab.texts(css(".bulletin p")).filter(it => it.contains(name)) == [news]
}

test "a plant that will snap is told the size that it will be left, unless it's staked" {
  set_time_limit(120s)
  tab = open_saved(untended(2, 12))
  expect text_of(tab, ".size span") == "6.74 m tall | 2.96 m wide"
  storm = "This year’s storm will leave it 3.59 m tall and 2.08 m wide."
  expect text_of(tab, ".prospects").ends_with("it needs 3.5%. {storm}")
  tab.click("Stake")
  expect text_of(tab, ".prospects")
    .ends_with("it needs 3.5%. This year that buys 56 cm of height and 18 cm of breadth.")
  tab.click("Take it back")
  expect text_of(tab, ".prospects").ends_with("it needs 3.5%. {storm}")
  tab.click("Next year")
  expect text_of(tab, ".size span") == "3.59 m tall | 2.08 m wide"
}

test "running years stop for a starving plant's last chance, which can be taken or let go" {
  set_time_limit(180s)
  tab = open_saved(untended(2, 19))
  tab.click("Hana")
  tab.click("Let years run")
  wait(3s)
  expect shown_year(tab) == "22"
  expect tab.is_visible("Will starve this year")
    and tab.is_visible("The years have stopped for Hana.")
  if each(false, true) {
    tab.click("Clear vines")
    expect text_of(tab, ".prospects b") == "8.8% | 20 cm | 6 cm"
    tab.click("Next year")
    expect text_of(tab, ".size span") == "2.57 m tall | 1.86 m wide"
    expect text_of(tab, ".roster [aria-label=Hana] small") == "2.5 m"
  } else {
    tab.click("Let years run")
    wait(2s)
    expect tab.is_visible("Hana starved in the shade.")
  }

  expect shown_year(tab) == "23"
}

test "running years never starve the chosen plant, however late it was chosen" {
  set_time_limit(400s)
  (gap, last_chance, name) = each((2, 19, "Ada"), (2, 67, "Dov"), (8, 62, "Bo"))
  years_to_spare = each(1, 0)

  // The years start with a plant chosen that gives them no reason to stop.
  tab = open_saved(untended(gap, last_chance - years_to_spare - 1))
  tab.click(css(".roster .dead b", text: tab.texts(css(".roster .dead b"))[0]))
  tab.click("Let years run")
  tab.click(name)
  expect shown_year(tab) == "{last_chance - years_to_spare}" and tab.is_visible("Pause")
  wait(2s)
  expect shown_year(tab) == "{last_chance}" and tab.is_visible("Will starve this year")
  expect tab.is_visible("The years have stopped for {name}.")
}
