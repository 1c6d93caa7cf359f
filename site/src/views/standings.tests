import test_tabs
import ../helpers { cleo, left_alone, no_chores, open_saved, text_of }

with test_tabs

test "the standings list the living from the tallest down, with their own figures" {
  set_time_limit(120s)
  tab = open_saved(no_chores(2, 14))
  stand = left_alone(2, 14)

  // Eli has starved by now.
  names = "Bo | Juno | Dov | Ada | Gil | Kit | Cleo | Ivo | Faye | Luz | Hana"
  expect text_of(tab, "tbody button") == names
  plant = stand.plants[cleo]
  sizes = "{words.length(plant.height)} | {words.length(plant.breadth)}"
  light = words.percent(stand.light_of(cleo))
  expect text_of(tab, "tbody tr:nth-child(7) > *") == "Cleo | mahogany | {sizes} | {light} | 19"
  tab.click("Choose Juno")
  expect text_of(tab, ".who h2") == "Juno the sapodilla"
}
