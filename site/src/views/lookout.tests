import test_tabs { css, wait }
import ../helpers { cleo, left_alone, no_chores, open_page, open_saved, shown_year, text_of }
import ../rules/game { Game, opening_gap }

with test_tabs

test "the five leaves show their own skies' light, and the plant has their average" {
  set_time_limit(120s)
  tab = open_page()
  expect text_of(tab, ".who h2") == "Cleo the mahogany"
  expect text_of(tab, ".size span") == "1.05 m tall | 0.97 m wide"
  expect text_of(tab, ".leaves b") == "21.9% | 22.0% | 21.9% | 21.8% | 22.0%"

  // It has 184 to spare, so it earns 138 × 184 / 324 = 78 cm, and 76% of that is height.
  expect text_of(tab, ".prospects b") == "21.9% | 59 cm | 19 cm"
}

test "choosing another plant goes back to its top leaf" {
  set_time_limit(120s)
  tab = open_page()
  tab.click(css(".leaves small", text: "West"))
  expect text_of(tab, ".leaves [aria-pressed=true] small") == "West"
  tab.click("Kit")
  expect text_of(tab, ".who h2") == "Kit the sapodilla"
  expect text_of(tab, ".leaves [aria-pressed=true] small") == "Top"
}

test "each leaf of a half-shaded crown has its own sky" {
  set_time_limit(120s)
  tab = open_saved(no_chores(opening_gap, 14))
  stand = left_alone(opening_gap, 14)
  var labels = Set<Text>()
  for leaf in Leaf.all {
    tab.click(css(".leaves small", text: words.leaf_name(leaf)))
    label =
      "Looking up, {words.percent(stand.sky_over(cleo, leaf).open_share())} of the sky is open"
    expect tab.attribute(css("#sky"), "aria-label") == label
    labels.add(label)
  }

  expect labels.size == 5
}

// The centimeters in "59 cm" or "4.03 m tall". Meters have to have two decimals.
fn centimeters_in(text: Str) -> Int? {
  (whole, decimals) = text.cut(' ').0.cut('.')
  if decimals is not some(digits) { return whole.to_int() }
  if digits.size == 2 { "{whole}{digits}".to_int() } else { none }
}

test "each plant's size, and what's foretold of it, can be read to the centimeter" {
  set_time_limit(300s)
  record = each(no_chores(2, 5), no_chores(2, 12), no_chores(9, 6))
  tab = open_saved(record)
  stand = Game.restore(record).now
  next = stand.next_year()
  for id, plant in stand.plants {
    tab.click(words.name(id))
    expect tab.texts(css(".size span")).filter_map(it => centimeters_in(it))
      == [plant.height, plant.breadth]
    foretold = tab.texts(css(".prospects b"))[1..].filter_map(it => centimeters_in(it))
    after = next.plants[id]
    if tab.is_visible("Will snap in this year’s storm") {
      expect foretold == [after.height, after.breadth]
    } else {
      expect foretold == [after.height - plant.height, after.breadth - plant.breadth]
    }
  }
}

test "a starving plant's reserve counts down, and running years stop when it dies" {
  set_time_limit(120s)
  tab = open_saved(no_chores(2, 10))
  tab.click("Eli")
  for reserve in ["3 years", "2 years", "1 year"] {
    expect text_of(tab, ".condition li:first-child") == "Starving, {reserve} in reserve"
    tab.click("Next year")
    wait(1s)
  }

  expect text_of(tab, ".condition li:first-child") == "Will starve this year"
  expect tab.count(css(".roster [aria-label=Eli] .mark-starving")) == 1
  tab.click("Let years run")
  wait(2s)
  expect shown_year(tab) == "14" and tab.is_visible("Eli starved in the shade.")
  expect text_of(tab, ".prospects").starts_with("Starved in year 14.")
  expect text_of(tab, ".choices small") == "It’s dead | It’s dead | It’s dead | It’s dead"
}

test "a dying plant is told only the fate that it will meet" {
  set_time_limit(120s)
  (gap, year, name, warning, news) = each(
    (7, 37, "Bo", "Will starve this year", "Bo and Dov starved in the shade."),
    (21, 32, "Luz", "Will die of old age this year", "Luz died of old age."),
  )
  tab = open_saved(no_chores(gap, year))
  tab.click(name)
  expect tab.texts(css(".condition li")).filter(it => it.starts_with("Will")) == [warning]
  tab.click("Next year")
  expect tab.texts(css(".bulletin p")).filter(it => it.contains(name)) == [news]
}

test "a plant that will snap is told the size that it will be left, unless it's staked" {
  set_time_limit(120s)
  tab = open_saved(no_chores(2, 12))
  expect text_of(tab, ".size span") == "6.74 m tall | 2.96 m wide"
  storm = "This year’s storm will leave it 3.59 m tall and 2.08 m wide."
  expect text_of(tab, ".prospects").ends_with("it needs 3.5%. {storm}")
  tab.click("Stake")
  expect text_of(tab, ".prospects")
    .ends_with("it needs 3.5%. This year that buys 56 cm of height and 18 cm of breadth.")
  tab.click("Take it back")
  expect text_of(tab, ".prospects").ends_with("it needs 3.5%. {storm}")
  tab.click("Next year")
  expect text_of(tab, ".size span") == "3.59 m tall | 2.08 m wide"
}
