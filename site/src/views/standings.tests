import test_tabs { css }
import ../helpers { open_saved, text_of, untended }
import ../rules/game { Game }

with test_tabs

test "the standings list the living from the tallest down, with their own figures" {
  set_time_limit(120s)
  tab = open_saved(untended(2, 14))
  stand = Game.restore(untended(2, 14)).now

  // Eli has starved by now.
  names = "Bo | Juno | Dov | Ada | Gil | Kit | Cleo | Ivo | Faye | Luz | Hana"
  expect text_of(tab, "tbody button") == names
  cleo = stand.plants[2]
  sizes = "{words.length(cleo.height)} | {words.length(cleo.breadth)}"
  light = words.percent(stand.light_of(2))
  expect text_of(tab, "tbody tr:nth-child(7) > *") == "Cleo | mahogany | {sizes} | {light} | 19"
  tab.click("Choose Juno")
  expect text_of(tab, ".who h2") == "Juno the sapodilla"
}
