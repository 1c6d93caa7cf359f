import json
import test_tabs { BrowserTab, TestColor, css, wait }
import ../helpers {
  bo, cleo, cut_for, left_alone, no_chores, open_page, open_saved, saved_race, saved_text,
  shown_light, shown_year, six_cuts, sky_color, text_of, write_save,
}
import ../rules/dome
import ../rules/game { Game, Record }

with test_tabs

fn open_dialog(record: Record, name: Str) -> BrowserTab {
  tab = open_saved(record)
  tab.click(name)
  tab.click("Cut back")
  tab
}

// Rows are counted from 1.
fn row(tab: BrowserTab, number: Int) -> Text {
  text_of(tab, ".offers label:nth-child({number}) > :not(input)")
}

fn pick(tab: BrowserTab, number: Int) { tab.click(css(".offers label:nth-child({number})")) }

fn can_pick(tab: BrowserTab, number: Int) -> Bool {
  not tab.is_disabled(css(".offers label:nth-child({number}) input"))
}

fn cut_hint(tab: BrowserTab) -> Text { text_of(tab, "[aria-label='Cut back'] small") }

test "the dialog lists the best cuts first, and Cancel changes nothing" {
  set_time_limit(180s)
  tab = open_saved(no_chores(2, 20))
  before = text_of(tab, ".lookout, .roster, .journal")
  expect cut_hint(tab) == "6 cuts left"
  tab.click("Cut back")
  expect text_of(tab, "dialog .muted") == "Cleo has 14.0% of full daylight now."
  expect tab.texts(css(".offers span")) == [
    "Bo",
    "The east-northeast neighbor",
    "The southeast neighbor",
    "The east-southeast neighbor",
    "The west-northwest neighbor",
  ]
  expect text_of(tab, ".offers b") == "19.1% | 15.0% | 14.6% | 14.4% | 14.4%"
  tab.click("Show all")
  expect tab.count(css(".offers label")) == 11 and row(tab, 11) == "The south neighbor | 14.1%"
  expect tab.is_focused(css(".offers label:nth-child(6) input"))
  expect not tab.is_visible("Show all") and tab.is_disabled("Cut it back")
  pick(tab, 1)
  expect text_of(tab, ".verdict") == "Bo goes from 10.55 m to 7.04 m wide."
  expect not tab.is_disabled("Cut it back")
  tab.click("Cancel")
  expect text_of(tab, ".lookout, .roster, .journal") == before
  expect saved_text(tab) == json.encode(no_chores(2, 20))
}

test "a cut gives the light that it promised, is news, and can be taken back" {
  set_time_limit(180s)
  tab = open_saved(no_chores(2, 20))
  tab.click("Luz")
  expect shown_light(tab) == "9.0%"
  tab.click("Cleo")
  tab.click("Cut back")
  pick(tab, 1)
  tab.click("Cut it back")
  said = "You cut back Bo for Cleo."
  expect text_of(tab, ".done span") == said and tab.texts(css(".bulletin p")).has(said)
  expect text_of(tab, ".journal li:first-child") == "Year 20 {said}"
  expect text_of(tab, ".prospects b") == "19.1% | 54 cm | 18 cm"
  expect tab.is_disabled("Cut back") and cut_hint(tab) == "Next year"
  tab.click("Luz")
  expect shown_light(tab) == "13.0%"
  tab.click("Bo")
  expect text_of(tab, ".size span") == "11.41 m tall | 7.04 m wide"
  expect text_of(tab, ".ring-count").starts_with("21 rings")
  tab.click("Take it back")
  expect text_of(tab, ".size span") == "11.41 m tall | 10.55 m wide"
  tab.click("Cleo")
  expect text_of(tab, ".prospects b") == "14.0% | 43 cm | 16 cm" and cut_hint(tab) == "6 cuts left"
}

test "a neighbor is picked by the keys, and told how far it goes back" {
  set_time_limit(180s)
  (year, now, promised, setback) =
    each((12, "24.2%", "25.3%", "1.32 m"), (40, "28.5%", "31.5%", "2.00 m"))
  tab = open_dialog(no_chores(2, year), "Kit")
  expect text_of(tab, "dialog .muted") == "Kit has {now} of full daylight now."
  expect row(tab, 1) == "The east-northeast neighbor | {promised}"
  tab.press("down")
  expect tab.is_checked(css(".offers label:nth-child(2) input"))
  tab.press("up")
  expect text_of(tab, ".verdict") == "Its edge goes back {setback}."
  tab.press_in("Cut it back", "enter")
  expect text_of(tab, ".done span") == "You cut back the east-northeast neighbor for Kit."
  expect shown_light(tab) == promised
}

test "in year 0 no cut would help, and opening the dialog stops the running years" {
  set_time_limit(120s)
  tab = open_page()
  tab.click("Cut back")
  expect text_of(tab, ".offers") == "No cut would give Cleo more light."
  expect tab.is_disabled("Cut it back")
  tab.press("escape")
  tab.click("Let years run")
  tab.click("Cut back")
  wait(2s)
  expect shown_year(tab) == "1"
}

test "a cut crown grows on, and keeps its row for the ten years that it's spared" {
  set_time_limit(240s)
  tab = open_saved(six_cuts(21))
  tab.click("Bo")
  expect text_of(tab, ".size span") == "11.87 m tall | 7.43 m wide"
    and cut_hint(tab) == "5 cuts left"
  write_save(tab, six_cuts(29))
  tab.click("Cleo")
  tab.click("Cut back")
  expect row(tab, 1) == "Bo | Cut in year 20 | 17.8%" and not can_pick(tab, 1)
  expect row(tab, 2) == "Kit | 16.5%" and can_pick(tab, 2)
  tab.click("Cancel")
  tab.click("Next year")
  tab.click("Cut back")
  expect row(tab, 1) == "Bo | 18.2%" and can_pick(tab, 1)
}

test "a cut saves a plant that would starve this year" {
  set_time_limit(180s)
  tab = open_dialog(no_chores(2, 22), "Hana")
  expect shown_light(tab) == "4.7%" and tab.is_visible("Will starve this year")
  tab.click(css(".offers span", text: "Bo"))
  tab.click("Cut it back")
  expect shown_light(tab) == "6.3%" and not tab.is_visible("Will starve this year")
  tab.click("Next year")
  expect text_of(tab, ".size span") == "2.38 m tall | 1.81 m wide"
  expect text_of(tab, ".roster [aria-label=Hana] small") == "2.3 m"
}

test "a plant that's cut before a storm is told the size that both will leave it" {
  set_time_limit(180s)
  tab = open_dialog(no_chores(2, 12), "Faye")
  expect shown_light(tab) == "8.3%"
  tab.click(css(".offers span", text: "Cleo"))
  tab.click("Cut it back")
  expect shown_light(tab) == "10.2%"
  tab.click("Cleo")
  expect text_of(tab, ".size span") == "6.74 m tall | 1.98 m wide"
  expect text_of(tab, ".prospects")
    .ends_with("This year’s storm will leave it 3.55 m tall and 1.42 m wide.")
  tab.click("Next year")
  expect text_of(tab, ".size span") == "3.55 m tall | 1.42 m wide"
}

test "a crown that reaches the roof in another tab can't be cut, though it was picked" {
  set_time_limit(240s)
  tab = open_dialog(no_chores(2, 52), "Cleo")
  expect row(tab, 1) == "Kit | 23.5%"
  pick(tab, 1)
  expect not tab.is_disabled("Cut it back")
  write_save(tab, no_chores(2, 53))
  wait(500ms)
  expect row(tab, 1) == "Kit | In the roof | 24.0%" and not can_pick(tab, 1)
  expect tab.count(css(".offers :checked")) == 0 and tab.is_disabled("Cut it back")
}

test "two tabs that have each picked a crown make only one cut" {
  set_time_limit(240s)
  first = open_dialog(no_chores(2, 12), "Kit")
  second = open_page()
  second.click("Faye")
  second.click("Cut back")
  for tab in [first, second] { pick(tab, 1) }
  first.click("Cut it back")
  wait(500ms)
  expect second.is_disabled("Cut it back") and text_of(second, ".verdict") == "Next year"
  second.click("Cancel")
  expect text_of(second, ".done span") == "You cut back the east-northeast neighbor for Kit."
  second.click("Next year")
  wait(500ms)
  expect cut_hint(first) == "5 cuts left" and cut_hint(second) == "5 cuts left"
}

test "the sixth cut is the last, also after a reload" {
  set_time_limit(300s)
  tab = open_saved(six_cuts(50))
  expect cut_hint(tab) == "1 cut left"
  tab.click("Cut back")
  tab.click(css(".offers span", text: "the north neighbor"))
  tab.click("Cut it back")
  expect shown_light(tab) == "69.1%" and cut_hint(tab) == "Next year"
  tab.click("Next year")
  expect tab.is_disabled("Cut back") and cut_hint(tab) == "No cuts left"
  expect saved_race(tab) == six_cuts(51)
  tab.reload()
  expect tab.is_disabled("Cut back") and cut_hint(tab) == "No cuts left"
  tab.click("Bo")
  expect cut_hint(tab) == "It’s dead"
}

fn has_dot(tab: BrowserTab, patch: Int) -> Bool {
  sky_color(tab, dome.directions[patch], picture: "#preview")
    == TestColor { r: 0xff, g: 0xe0, b: 0x8a, a: 255 }
}

test "a picked row shows the top leaf's sky after the cut, with a dot on what it brightens" {
  set_time_limit(300s)
  (number, rival, stride): (Int, Rival, Int) = each((1, :plant(bo), 5), (2, :neighbor(2), 1))
  stand = left_alone(2, 20)
  before = stand.sky_over(cleo, :top).patches
  after = stand.tended(cut_for(cleo, rival)).sky_over(cleo, :top).patches
  tab = open_saved(no_chores(2, 20))
  tab.resize(1280, 800, pixel_ratio: 2.0)
  tab.click(css(".leaves button:last-child"))
  tab.click("Cut back")
  wait(1s)

  changed = List.filled_by(before.size, index => index).filter(it => before[it] != after[it])
  brighter = changed.filter(it => after[it].openness > before[it].openness)
  expect brighter.size > 10 and not brighter[..10].any(it => has_dot(tab, it))
  pick(tab, number)
  wait(1s)
  expect text_of(tab, "figcaption") == "After the cut, with gold dots where it’s brighter"
  for index in 0..before.size {
    // Dov's name is painted over the dots here.
    direction = dome.directions[index]
    if (direction.east + 0.48).abs() < 0.1 and (direction.north + 0.78).abs() < 0.06 { continue }
    if index % (if changed.has(index) { stride } else { 29 }) == 0 {
      expect has_dot(tab, index) == brighter.has(index)
    }
  }

  promised = tab.attribute(css("#preview"), "aria-label") else ""
  tab.click("Cut it back")
  tab.click(css(".leaves button:first-child"))
  expect tab.attribute(css("#sky"), "aria-label") == "Looking up, {promised}"
}

test "a cut that the top leaf wouldn't see is said to help the others" {
  set_time_limit(120s)
  tab = open_dialog(no_chores(2, 12), "Ada")
  expect text_of(tab, "figcaption") == "Looking up from its top leaf now"
  tab.click(css(".offers span", text: "Cleo"))
  expect text_of(tab, "figcaption") == "This cut brightens only its lower leaves"
}
