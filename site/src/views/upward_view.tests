import random
import test_tabs { BrowserTab, css, wait }
import ../helpers {
  cleo, dov, faye, hana, left_alone, look_closely_at, no_chores, open_page, open_saved, sky_color,
  sky_position, text_of, width_of,
}
import ../rules/dome
import ../rules/game { opening_gap }
import ../rules/sky { Sky }
import ../rules/space { Vec, heading }
import ../rules/stand { Stand }
import ../rules/sun

with test_tabs

// The sun's paths are painted over the patches.
fn is_on_solstice_path(direction: Vec) -> Bool {
  beams = sun.beams(sun.june_solstice) + sun.beams(sun.december_solstice)
  beams.any(beam => beam.direction.minus(direction).at_height(0.0).length() < 0.03)
}

test "the upward view is blue just where the sky that feeds the plant is open" {
  set_time_limit(120s)
  tab = open_page()
  tab.click("Hana")
  tab.type("Day of the year", "354")
  tab.type("Time of day", "320")
  sky = Stand(opening_gap).sky_over(hana, :top)
  var seen = Set<Text>()
  for index in 0..dome.directions.size by 7 {
    direction = dome.directions[index]
    if direction.up < 0.6 or is_on_solstice_path(direction) { continue }
    pixel = sky_color(tab, direction)
    (kind, looks_right) = match sky.patches[index].cover {
      :open => ("sky", pixel.b > 150 and pixel.g > pixel.r - 30)
      :vine => ("vine", pixel.r > pixel.g and pixel.b > pixel.g)
      else => ("leaves", pixel.b < 110)
    }

    expect looks_right
    seen.add(kind)
  }

  expect seen.size == 3
}

// How much blue shows in the patches that have this openness, in percent. Leaves spill over their
// squares, so this keeps away from other shades.
fn blue_percent(tab: BrowserTab, sky: Sky, openness: Int, samples: Int = 600) -> Int {
  side = 2.0 / F64(dome.patches_across)
  steps = [
    Vec {},
    Vec { east: side },
    Vec { east: -side },
    Vec { north: side },
    Vec { north: -side },
  ]
  middles = dome.directions.filter(middle => {
    middle.up > 0.5
      and steps.all(step => sky.patches[dome.patch_at(middle.plus(step))].openness == openness)
  })

  var rng = random.new(1), blue = 0
  for sample in 0..samples {
    offset = Vec { east: rng.float() - 0.5, north: rng.float() - 0.5 }.times(side)
    if sky_color(tab, middles[sample * middles.size / samples].plus(offset)).b > 160 { blue += 1 }
  }

  100 * blue / samples
}

test "a trumpet tree's thin shade and the forest's deep one show as much blue as they pass light" {
  set_time_limit(600s)
  tab = open_saved(no_chores(opening_gap, 14))
  stand = left_alone(opening_gap, 14)
  look_closely_at(tab, dov)
  expect (blue_percent(tab, stand.sky_over(dov, :top), 55) - 55).abs() <= 4
  look_closely_at(tab, cleo)
  expect blue_percent(tab, stand.sky_over(cleo, :top), 100, samples: 100) == 100
  expect (blue_percent(tab, stand.sky_over(cleo, :top), 2, samples: 1500) - 2).abs() <= 1

  // The picture follows the leaf, as well as the plant.
  tab.click(css(".leaves small", text: "East"))
  expect blue_percent(tab, stand.sky_over(cleo, :east), 100, samples: 100) == 100
}

test "a mahogany's shade and a sapodilla's show as little blue as they pass light" {
  set_time_limit(240s)
  tab = open_saved(no_chores(opening_gap, 40))
  stand = left_alone(opening_gap, 40)
  look_closely_at(tab, faye)
  expect (blue_percent(tab, stand.sky_over(faye, :top), 25) - 25).abs() <= 4
  look_closely_at(tab, cleo)
  expect (blue_percent(tab, stand.sky_over(cleo, :top), 12) - 12).abs() <= 4
}

// How much of the whole dome is painted blue, in thousandths, from points on an even spiral.
fn blue_share(tab: BrowserTab, samples: Int = 1500) -> Int {
  width = width_of(tab, "#sky")
  var blue = 0
  for sample in 0..samples {
    offset = heading(F64(sample) * 2.39996).times((F64(sample) / F64(samples)).sqrt())
    (x, y) = sky_position(width, Vec { east: offset.east, north: -offset.north })
    pixel = tab.color_at(css("#sky"), x, y)
    if pixel.b > 160 and pixel.g > pixel.r { blue += 1 }
  }

  1000 * blue / samples
}

test "a sapodilla that grows under a closed roof can see the light that it grows on" {
  set_time_limit(240s)
  tab = open_saved(no_chores(8, 77))
  look_closely_at(tab, cleo)
  expect tab.texts(css(".prospects b"))[1] != "0 cm"
  expect blue_share(tab) > 0
}

test "under any mix of forest, crowns and vines, a sky is about as blue as it's open" {
  set_time_limit(300s)
  (year, id) = each((0, hana), (14, faye), (40, hana), (80, faye))
  tab = open_saved(no_chores(opening_gap, year))
  look_closely_at(tab, id)
  open = left_alone(opening_gap, year).sky_over(id, :top).open_share()

  // Leaves spill over an opening's edge, and the samples can be out by half a percent of the dome.
  expect (blue_share(tab) - open).abs() <= open / 10 + 5
}

test "the sun's path is gold across the opening, and dull behind the trees" {
  set_time_limit(120s)
  tab = open_page()
  tab.type("Day of the year", "79")
  tab.type("Time of day", "330")
  wait(500ms)
  expect sky_color(tab, sun.direction(79, 720), picture: "#sun").r == 255
  expect sky_color(tab, sun.direction(79, 500), picture: "#sun").r < 170
}

test "December's sun is below the middle of the sky at noon, and to its right in the morning" {
  set_time_limit(120s)
  tab = open_page()
  tab.type("Day of the year", "354")

  // At noon it's 40 degrees south of overhead. Its ring is 7.5 pixels from its center.
  for (minute, east, north) in [(720, 0.0, -0.649), (540, 0.649, -0.570)] {
    (x, y) = sky_position(width_of(tab, "#sun"), Vec { east, north })
    expect tab.color_at(css("#sun"), x, y + 7.5).a == 0
    tab.type("Time of day", "{minute}")
    wait(500ms)
    expect tab.color_at(css("#sun"), x, y + 7.5).a > 150
  }
}

test "dragging the sun sets the day and the hour, until the drag ends" {
  set_time_limit(120s)
  tab = open_page()
  (x, y) = sky_position(width_of(tab, "#sun"), sun.direction(79, 840))
  tab.point_at(css("#sun"), 100.0, 100.0)
  tab.pointer_down()
  tab.point_at(css("#sun"), x, y)
  tab.pointer_up()
  tab.point_at(css("#sun"), 200.0, 100.0)
  expect text_of(tab, ".sun-controls b") == "2:00 pm | March 21"
}

test "a right click on the sky leaves the sun where it is" {
  set_time_limit(120s)
  tab = open_page()
  tab.right_click(css("#sun"))
  expect text_of(tab, ".sun-controls b") == "11:10 am | April 20"
}
