import test_tabs { css }
import ../helpers { open_page, open_saved, sky_color, text_of, untended }
import ../rules/dome
import ../rules/game { Game, opening_gap }
import ../rules/space { Vec }
import ../rules/stand { Stand }
import ../rules/sun

with test_tabs

const cleo = 2
const hana = 7

// The sun's paths are painted over the patches.
fn is_on_solstice_path(direction: Vec) -> Bool {
  beams = sun.beams(sun.june_solstice) + sun.beams(sun.december_solstice)
  beams.any(beam => beam.direction.minus(direction).at_height(0.0).length() < 0.03)
}

test "the upward view is blue just where the sky that feeds the plant is open" {
  set_time_limit(120s)
  tab = open_page()
  tab.click("Hana")
  tab.type("Day of the year", "354")
  tab.type("Time of day", "320")
  sky = Stand(opening_gap).sky_over(hana, :top)
  var seen = Set<Text>()
  for index in 0..dome.directions.size by 7 {
    direction = dome.directions[index]
    if direction.up < 0.6 or is_on_solstice_path(direction) { continue }
    pixel = sky_color(tab, direction)
    (kind, looks_right) = match sky.patches[index].cover {
      :open => ("sky", pixel.b > 150 and pixel.g > pixel.r - 30)
      :vine => ("vine", pixel.r > pixel.g and pixel.b > pixel.g)
      else => ("leaves", pixel.b < 110)
    }

    expect looks_right
    seen.add(kind)
  }

  expect seen.size == 3
}

test "the five leaves show their own skies' light, and the plant has their average" {
  tab = open_page()
  expect text_of(tab, ".who h2") == "Cleo the mahogany"
  expect text_of(tab, ".size span") == "1.0 m tall | 0.9 m wide"
  expect text_of(tab, ".leaves b") == "21.9% | 22.0% | 21.9% | 21.8% | 22.0%"

  // It has 184 to spare, so it earns 138 × 184 / 324 = 78 cm, and 76% of that is height.
  expect text_of(tab, ".prospects b") == "21.9% | 59 cm | 19 cm"
}

test "choosing another plant goes back to its top leaf" {
  tab = open_page()
  tab.click(css(".leaves small", text: "West"))
  expect text_of(tab, ".leaves [aria-pressed=true] small") == "West"
  tab.click("Kit")
  expect text_of(tab, ".who h2") == "Kit the sapodilla"
  expect text_of(tab, ".leaves [aria-pressed=true] small") == "Top"
}

test "each leaf of a half-shaded crown has its own sky" {
  set_time_limit(120s)
  tab = open_saved(untended(opening_gap, 14))
  stand = Game.restore(untended(opening_gap, 14)).now
  var labels = Set<Text>()
  for leaf in Leaf.all {
    tab.click(css(".leaves small", text: words.leaf_name(leaf)))
    label =
      "Looking up, {words.percent(stand.sky_over(cleo, leaf).open_share())} of the sky is open"
    expect tab.attribute(css("#sky"), "aria-label") == label
    labels.add(label)
  }

  expect labels.size == 5
}
