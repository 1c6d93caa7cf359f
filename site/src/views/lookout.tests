import random
import test_tabs { BrowserTab, css }
import ../helpers {
  cleo, dov, faye, hana, left_alone, look_closely_at, open_page, open_saved, sky_color,
  sky_position, text_of, untended, width_of,
}
import ../rules/dome
import ../rules/game { Game, opening_gap }
import ../rules/sky { Sky }
import ../rules/space { Vec, heading }
import ../rules/stand { Stand }
import ../rules/sun

with test_tabs

// The sun's paths are painted over the patches.
fn is_on_solstice_path(direction: Vec) -> Bool {
  beams = sun.beams(sun.june_solstice) + sun.beams(sun.december_solstice)
  beams.any(beam => beam.direction.minus(direction).at_height(0.0).length() < 0.03)
}

test "the upward view is blue just where the sky that feeds the plant is open" {
  set_time_limit(120s)
  tab = open_page()
  tab.click("Hana")
  tab.type("Day of the year", "354")
  tab.type("Time of day", "320")
  sky = Stand(opening_gap).sky_over(hana, :top)
  var seen = Set<Text>()
  for index in 0..dome.directions.size by 7 {
    direction = dome.directions[index]
    if direction.up < 0.6 or is_on_solstice_path(direction) { continue }
    pixel = sky_color(tab, direction)
    (kind, looks_right) = match sky.patches[index].cover {
      :open => ("sky", pixel.b > 150 and pixel.g > pixel.r - 30)
      :vine => ("vine", pixel.r > pixel.g and pixel.b > pixel.g)
      else => ("leaves", pixel.b < 110)
    }

    expect looks_right
    seen.add(kind)
  }

  expect seen.size == 3
}

// How much blue shows in the patches that have this openness, in percent. Leaves spill over their
// squares, so this keeps away from other shades.
fn blue_percent(tab: BrowserTab, sky: Sky, openness: Int, samples: Int = 600) -> Int {
  side = 2.0 / F64(dome.patches_across)
  steps = [
    Vec {},
    Vec { east: side },
    Vec { east: -side },
    Vec { north: side },
    Vec { north: -side },
  ]
  middles = dome.directions.filter(middle => {
    middle.up > 0.5
      and steps.all(step => sky.patches[dome.patch_at(middle.plus(step))].openness == openness)
  })

  var rng = random.new(1), blue = 0
  for sample in 0..samples {
    offset = Vec { east: rng.float() - 0.5, north: rng.float() - 0.5 }.times(side)
    if sky_color(tab, middles[sample * middles.size / samples].plus(offset)).b > 160 { blue += 1 }
  }

  100 * blue / samples
}

test "a trumpet tree's thin shade and the forest's deep one show as much blue as they pass light" {
  set_time_limit(240s)
  tab = open_saved(untended(opening_gap, 14))
  stand = left_alone(opening_gap, 14)
  look_closely_at(tab, dov)
  expect (blue_percent(tab, stand.sky_over(dov, :top), 55) - 55).abs() <= 4
  look_closely_at(tab, cleo)
  expect blue_percent(tab, stand.sky_over(cleo, :top), 100, samples: 100) == 100
  expect (blue_percent(tab, stand.sky_over(cleo, :top), 2, samples: 1500) - 2).abs() <= 1

  // The picture follows the leaf, as well as the plant.
  tab.click(css(".leaves small", text: "East"))
  expect blue_percent(tab, stand.sky_over(cleo, :east), 100, samples: 100) == 100
}

test "a mahogany's shade and a sapodilla's show as little blue as they pass light" {
  set_time_limit(240s)
  tab = open_saved(untended(opening_gap, 40))
  stand = left_alone(opening_gap, 40)
  look_closely_at(tab, faye)
  expect (blue_percent(tab, stand.sky_over(faye, :top), 25) - 25).abs() <= 4
  look_closely_at(tab, cleo)
  expect (blue_percent(tab, stand.sky_over(cleo, :top), 12) - 12).abs() <= 4
}

// How much of the whole dome is painted blue, in thousandths, from points on an even spiral.
fn blue_share(tab: BrowserTab, samples: Int = 1500) -> Int {
  width = width_of(tab, "#sky")
  var blue = 0
  for sample in 0..samples {
    offset = heading(F64(sample) * 2.39996).times((F64(sample) / F64(samples)).sqrt())
    (x, y) = sky_position(width, Vec { east: offset.east, north: -offset.north })
    pixel = tab.color_at(css("#sky"), x, y)
    if pixel.b > 160 and pixel.g > pixel.r { blue += 1 }
  }

  1000 * blue / samples
}

test "a sapodilla that grows under a closed roof can see the light that it grows on" {
  set_time_limit(240s)
  tab = open_saved(untended(8, 77))
  look_closely_at(tab, cleo)
  expect tab.texts(css(".prospects b"))[1] != "0 cm"
  expect blue_share(tab) > 0
}

test "under any mix of forest, crowns and vines, a sky is about as blue as it's open" {
  set_time_limit(300s)
  (year, id) = each((0, hana), (14, faye), (40, hana), (80, faye))
  tab = open_saved(untended(opening_gap, year))
  look_closely_at(tab, id)
  open = left_alone(opening_gap, year).sky_over(id, :top).open_share()

  // Leaves spill over an opening's edge, and the samples can be out by half a percent of the dome.
  expect (blue_share(tab) - open).abs() <= open / 10 + 5
}

test "the five leaves show their own skies' light, and the plant has their average" {
  set_time_limit(120s)
  tab = open_page()
  expect text_of(tab, ".who h2") == "Cleo the mahogany"
  expect text_of(tab, ".size span") == "1.05 m tall | 0.97 m wide"
  expect text_of(tab, ".leaves b") == "21.9% | 22.0% | 21.9% | 21.8% | 22.0%"

  // It has 184 to spare, so it earns 138 × 184 / 324 = 78 cm, and 76% of that is height.
  expect text_of(tab, ".prospects b") == "21.9% | 59 cm | 19 cm"
}

test "choosing another plant goes back to its top leaf" {
  set_time_limit(120s)
  tab = open_page()
  tab.click(css(".leaves small", text: "West"))
  expect text_of(tab, ".leaves [aria-pressed=true] small") == "West"
  tab.click("Kit")
  expect text_of(tab, ".who h2") == "Kit the sapodilla"
  expect text_of(tab, ".leaves [aria-pressed=true] small") == "Top"
}

test "each leaf of a half-shaded crown has its own sky" {
  set_time_limit(120s)
  tab = open_saved(untended(opening_gap, 14))
  stand = left_alone(opening_gap, 14)
  var labels = Set<Text>()
  for leaf in Leaf.all {
    tab.click(css(".leaves small", text: words.leaf_name(leaf)))
    label =
      "Looking up, {words.percent(stand.sky_over(cleo, leaf).open_share())} of the sky is open"
    expect tab.attribute(css("#sky"), "aria-label") == label
    labels.add(label)
  }

  expect labels.size == 5
}

// The centimeters in "59 cm" or "4.03 m tall". Meters have to have two decimals.
fn centimeters_in(text: Str) -> Int? {
  (whole, decimals) = text.cut(' ').0.cut('.')
  if decimals is not some(digits) { return whole.to_int() }
  if digits.size == 2 { "{whole}{digits}".to_int() } else { none }
}

test "each plant's size, and what's foretold of it, can be read to the centimeter" {
  set_time_limit(300s)
  record = each(untended(2, 5), untended(2, 12), untended(9, 6))
  tab = open_saved(record)
  stand = Game.restore(record).now
  next = stand.next_year()
  for id, plant in stand.plants {
    tab.click(words.name(id))
    expect tab.texts(css(".size span")).filter_map(it => centimeters_in(it))
      == [plant.height, plant.breadth]
    foretold = tab.texts(css(".prospects b"))[1..].filter_map(it => centimeters_in(it))
    after = next.plants[id]
    if tab.is_visible("Will snap in this year’s storm") {
      expect foretold == [after.height, after.breadth]
    } else {
      expect foretold == [after.height - plant.height, after.breadth - plant.breadth]
    }
  }
}
