import test_tabs { BrowserTab, wait }
import ../helpers { no_chores, open_page, open_saved, shown_light, text_of }

with test_tabs

test "clearing vines opens the sky at once, uses up the year, and can be taken back" {
  set_time_limit(120s)
  tab = open_page()
  expect tab.is_disabled("Clear vines")
  tab.click("Hana")
  expect text_of(tab, ".condition li") == "Vines 25%" and shown_light(tab) == "20.7%"
  tab.click("Clear vines")
  expect text_of(tab, ".condition li") == "Healthy" and shown_light(tab) > "21"
  tab.click("Kit")
  expect tab.is_disabled("Stake") and tab.is_disabled("Transplant")
  expect text_of(tab, ".done span") == "You cleared Hana’s vines."
  tab.click("Take it back")
  tab.click("Hana")
  expect shown_light(tab) == "20.7%" and not tab.is_disabled("Stake")
}

test "a stake that's set in the year of a storm saves the stem" {
  set_time_limit(120s)
  tab = open_page()
  tab.click("Bo")
  tab.click("Let years run")
  wait(5s)
  expect text_of(tab, ".condition li") == "Will snap in this year’s storm"
  tab.double_click("Stake")
  tab.click("Next year")
  expect not tab.is_visible("The storm snapped Bo.")
  expect text_of(tab, ".condition li") == "Healthy | Staked for 7 years"
}

test "a sapling that's just too tall to transplant is shown to be" {
  set_time_limit(120s)
  tab = open_saved(no_chores(2, 14))
  expect tab.is_disabled("Transplant") and tab.is_visible("Over 4 m tall")
  expect text_of(tab, ".roster [aria-label=Cleo] small") == "4.0 m"
  expect text_of(tab, ".size span:first-child") == "4.03 m tall"
}

fn hints(tab: BrowserTab, name: Str) -> Text {
  tab.click(name)
  text_of(tab, ".choices small")
}

test "each chore gives its first reason for being refused" {
  set_time_limit(120s)
  tab = open_saved(no_chores(2, 20))
  expect hints(tab, "Bo") == "It has none | Too stout to bend | Over 4 m tall | 6 cuts left"
  expect hints(tab, "Eli") == "It’s dead | It’s dead | It’s dead | It’s dead"
  tab.click("Cleo")
  tab.click("Stake")
  expect hints(tab, "Eli") == "Next year | Next year | Next year | Next year"
  tab.click("Next year")
  expect hints(tab, "Cleo") == "It has none | It’s staked | Over 4 m tall | 6 cuts left"
}
