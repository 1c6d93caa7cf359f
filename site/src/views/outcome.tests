import test_tabs { css, wait }
import ../helpers { gil, no_chores, open_saved, race_favoring, text_of }

with test_tabs

test "the last year names the winner, and who would have won without help" {
  set_time_limit(120s)
  tab = open_saved(race_favoring(gil, 79).record())
  expect not tab.is_visible("Replay from the ground")
  tab.double_click("Next year")
  wait(1s)
  expect text_of(tab, ".story h2") == "Gil closed the gap"
  winner = race_favoring(gil, 80).now.plants[gil]
  size = "{words.length(winner.height)} tall and {words.length(winner.breadth)} across"
  expect text_of(tab, ".story span")
    == "The quamwood is {size}, with {winner.years_waited + 80} rings."
  expect text_of(tab, ".story em") == "Left alone, it would have gone to Kit."
  expect text_of(tab, ".who h2") == "Gil the quamwood"
  expect not tab.is_visible("Next year") and not tab.is_visible("Stake")
}

test "on a phone, the ending is in view, and covers neither the winner's crown nor its name" {
  set_time_limit(240s)
  tab = open_saved(no_chores(2, 80))
  tab.resize(360, 740)
  wait(1s)
  expect text_of(tab, ".story h2") == "Kit closed the gap"
  (scene, card) = (tab.bounding_box(css("#scene")), tab.bounding_box(css(".bulletin")))
  expect scene.y >= 0.0 and scene.height > 390.0
  expect card.y >= scene.y + scene.height and card.y + card.height <= 740.0
}

test "a neglected gap can go to the neighbors" {
  set_time_limit(120s)
  expect text_of(open_saved(no_chores(8, 80)), ".story h2") == "The neighbors took the gap"
}
