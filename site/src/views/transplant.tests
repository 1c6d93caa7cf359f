import test_tabs { BrowserTab, css, wait }
import ../helpers {
  ada, bo, cleo, faye, hana, kit, left_alone, no_chores, open_page, open_saved, saved_race,
  shown_light, shown_year, sky_position, text_of, width_of,
}
import ../paint/floor_plan
import ../rules/dome
import ../rules/game { Game, opening_gap }
import ../rules/plant { Plant, Spot }
import ../rules/space { Vec }
import ../rules/stand { Stand }

with test_tabs

// The map is 14.4 m across, with north at the top.
fn plan_position(tab: BrowserTab, east: Int, north: Int) -> (F64, F64) {
  size = width_of(tab, "#plan")
  (size * F64(720 + east) / 1440.0, size * F64(720 - north) / 1440.0)
}

fn click_plan(tab: BrowserTab, east: Int, north: Int) {
  (x, y) = plan_position(tab, east, north)
  tab.point_at(css("#plan"), x, y)
  tab.pointer_down()
  tab.pointer_up()
}

test "a transplant needs free ground, and gives the light that it promised" {
  set_time_limit(120s)
  tab = open_page()
  tab.click("Luz")
  before = shown_light(tab)
  tab.click("Transplant")
  wait(1s)
  expect tab.is_disabled("Plant it here")
  click_plan(tab, 600, 600)
  expect text_of(tab, ".verdict") == "That’s outside the clearing"
  taken = Stand(opening_gap).plants[kit].spot
  click_plan(tab, taken.east, taken.north)
  expect text_of(tab, ".verdict") == "That’s too close to a stem"
    and tab.is_disabled("Plant it here")
  click_plan(tab, 0, 0)
  verdict = text_of(tab, ".verdict")
  preview = tab.attribute(css("#preview"), "aria-label") else ""
  tab.click("Plant it here")
  expect tab.attribute(css("#sky"), "aria-label") == "Looking up, {preview}"
  expect verdict == "Light: {before} now, {shown_light(tab)} there" and shown_light(tab) > before
  expect tab.is_visible("Settling in, slowed by up to half")
}

test "the map is brighter to the north, where the southern sun lands" {
  set_time_limit(120s)
  tab = open_page()
  tab.click("Transplant")
  wait(1s)
  (x, north_y) = plan_position(tab, 0, 600)
  (_, south_y) = plan_position(tab, 0, -600)
  expect tab.color_at(css("#plan"), x, north_y).r > tab.color_at(css("#plan"), x, south_y).r + 50
}

fn red_at(tab: BrowserTab, east: Int, north: Int) -> Int {
  (x, y) = plan_position(tab, east, north)
  tab.color_at(css("#plan"), x, y).r
}

test "the map's light has no steps, and keeps its colors out to the rim" {
  set_time_limit(180s)
  tab = open_saved(no_chores(2, 12))
  tab.click("Hana")
  tab.click("Transplant")
  wait(1s)

  // This line runs from deep shade into the goldest ground, a pixel at a time.
  reds = List.filled_by(56, step => red_at(tab, 350 + 4 * step, -280))
  expect reds[55] - reds[0] > 180
  for step in 1..reds.size { expect (reds[step] - reds[step - 1]).abs() <= 8 }

  readings = floor_plan.survey(left_alone(2, 12), hana)
  lights = readings.map(it => it.light).sorted()
  for reading in readings.filter(it => it.spot.north == -280 and 490 <= it.spot.east.abs() <= 560) {
    share = F64(reading.light - lights[0]) / F64(lights[lights.size - 1] - lights[0])
    expect F64(red_at(tab, reading.spot.east, -280)).is_near(18.0 + 219.0 * share * share, 8.0)
  }
}

test "the spade stops the running years, and putting it down costs nothing" {
  set_time_limit(120s)
  tab = open_page()
  tab.click("Let years run")
  tab.click("Transplant")
  for _ in 0..4 { tab.press("right") }
  expect not tab.is_disabled("Plant it here")
  wait(2s)
  tab.press("escape")
  expect shown_year(tab) == "1" and not tab.is_disabled("Stake")
  tab.click("Transplant")
  expect text_of(tab, ".verdict") == "Click a spot, or use the arrow keys"
}

test "a sapling of exactly 4 m can be transplanted, and is told the cost" {
  set_time_limit(120s)
  tab = open_saved(no_chores(2, 5))
  tab.click("Hana")
  expect text_of(tab, ".size span:first-child") == "4.00 m tall"
  tab.click("Transplant")
  expect text_of(tab, "dialog .muted")
    .ends_with(" A move cuts its growth by up to half for 2 years.")
  click_plan(tab, 0, 0)
  tab.click("Plant it here")
  expect tab.is_visible("Settling in, slowed by up to half")
}

// In centimeters of height and breadth together.
fn promised_growth(tab: BrowserTab) -> Int {
  tab.texts(css(".prospects b")).filter_map(it => it.strip_suffix(" cm")?.to_int()).sum()
}

test "a sunlit trumpet tree loses less than half by a transplant, and isn't told otherwise" {
  set_time_limit(120s)
  tab = open_saved(no_chores(2, 2))
  tab.click("Ada")
  expect promised_growth(tab) == 204
  tab.click("Transplant")
  click_plan(tab, 0, 0)
  tab.click("Plant it here")
  expect promised_growth(tab) > 102
  expect text_of(tab, ".condition li:last-child") == "Settling in, slowed by up to half"
}

fn is_true_of_cost(said: Str, kept: Int, settled: Int) -> Bool {
  if said.contains("by up to half") { settled / 2 <= kept < settled } else { kept == settled / 2 }
}

test "all that the page says of a transplant's cost is true of each species" {
  set_time_limit(240s)
  stand = left_alone(2, 2)
  id = each(ada, cleo, faye, hana)
  transplanted = stand.tended(Chore { plant: id, work: :transplant(Spot { east: 0, north: 0 }) })
  settled = Plant { ..transplanted.plants[id], settling_years: 0 }.budget(transplanted.light_of(id))
  tab = open_saved(no_chores(2, 2))
  tab.click(words.name(id))
  tab.click("Transplant")
  offer = text_of(tab, "dialog .muted")
  click_plan(tab, 0, 0)
  tab.click("Plant it here")
  for said in [offer, text_of(tab, ".condition li:last-child")] {
    expect is_true_of_cost(said, promised_growth(tab), settled)
  }
}

// Whether the cream of a name, or the gray of a compass point, is within four pixels of a place.
fn has_lettering(tab: BrowserTab, picture: Str, x: F64, y: F64) -> Bool {
  for index in 0..81 {
    pixel = tab.color_at(css(picture), x + F64(index % 9 - 4), y + F64(index / 9 - 4))
    if pixel.r > 120 and pixel.b <= pixel.g < pixel.b + 25 { return true }
  }

  false
}

test "a plant is on the same side of the map as of the sky beside it, and both have four points" {
  set_time_limit(180s)
  stand = left_alone(2, 12)
  tab = open_saved(no_chores(2, 12))
  tab.click("Hana")
  tab.click("Transplant")
  wait(1s)
  stems = stand.plants.map(plant => plan_position(tab, plant.spot.east, plant.spot.north))
  expect stems[cleo].1 > stems[hana].1 and stems[bo].0 < stems[hana].0
  sky = stand.sky_over(hana, :top)
  middle = width_of(tab, "#preview") / 2.0
  for other in [bo, cleo] {
    expect has_lettering(tab, "#plan", stems[other].0, stems[other].1 - 17.0)
    shade = dome.directions.filter(it => sky.patches[dome.patch_at(it)].cover == :plant(other))
    total = Vec { east: shade.sum(it => it.east), north: shade.sum(it => it.north) }
    (x, y) = sky_position(width_of(tab, "#preview"), total.times(1.0 / F64(shade.size)))
    expect if other == cleo { y > middle } else { x < middle }
    expect has_lettering(tab, "#preview", x, y)
    expect not has_lettering(tab, "#preview", x, 2.0 * middle - y)
  }

  for picture in ["#plan", "#preview", "#sky"] {
    size = width_of(tab, picture)
    for edge in [6.0, size - 6.0] {
      expect has_lettering(tab, picture, edge, size / 2.0)
      expect has_lettering(tab, picture, size / 2.0, edge)
    }
  }
}

fn caption(tab: BrowserTab) -> Text { text_of(tab, "figure + figure figcaption") }
fn preview_label(tab: BrowserTab) -> Text? { tab.attribute(css("#preview"), "aria-label") }

test "the arrow keys show the present sky until the spot is free, and stop inside the clearing" {
  set_time_limit(180s)
  tab = open_saved(no_chores(2, 12))
  tab.click("Hana")
  tab.click("Transplant")
  for presses in [0, 3] {
    for _ in 0..presses { tab.press("right") }
    expect caption(tab) == "Looking up from where it is"
    expect preview_label(tab) == "7.5% of the sky is open"
  }

  expect text_of(tab, ".verdict") == "That’s too close to a stem"
  tab.press("right")
  expect caption(tab) == "Looking up from the new spot"
  expect preview_label(tab) == "8.1% of the sky is open"
  expect text_of(tab, ".verdict") == "Light: 8.6% now, 10.3% there"
  for _ in 0..40 { tab.press("right") }
  tab.click("Plant it here")
  expect saved_race(tab)?.chore?.work == :transplant(Spot { east: 453, north: 454 })
  expect text_of(tab, ".prospects")
    .ends_with("This year’s storm will leave it 1.97 m tall and 1.67 m wide.")
}

test "the spot follows the left button while it's down, and no other" {
  set_time_limit(120s)
  tab = open_page()
  tab.click("Transplant")
  tab.right_click(css("#plan"))
  expect text_of(tab, ".verdict") == "Click a spot, or use the arrow keys"
  (corner, middle) = (plan_position(tab, 680, 680), plan_position(tab, 0, 0))
  tab.point_at(css("#plan"), corner.0, corner.1)
  tab.pointer_down()
  expect text_of(tab, ".verdict") == "That’s outside the clearing"
  tab.point_at(css("#plan"), middle.0, middle.1)
  expect text_of(tab, ".verdict") == "Light: 21.9% now, 21.4% there"
  tab.pointer_up()
  tab.point_at(css("#plan"), corner.0, corner.1)
  expect text_of(tab, ".verdict") == "Light: 21.9% now, 21.4% there"
}

test "a drag that leaves the map is followed, and ends where it's let go" {
  set_time_limit(120s)
  tab = open_page()
  tab.click("Transplant")
  (x, y) = plan_position(tab, 0, 0)
  tab.point_at(css("#plan"), x, y)
  tab.pointer_down()
  tab.hover(css("#preview"))
  tab.pointer_up()
  tab.point_at(css("#plan"), x, y)
  expect text_of(tab, ".verdict") == "That’s outside the clearing"
}
