import test_tabs { BrowserTab, TestColor, css, wait }
import ../helpers {
  bo, journal, kit, left_alone, look_closely_at, no_chores, open_page, open_saved, six_cuts,
  text_of, width_of, write_save,
}
import ../rules/game { Game }

with test_tabs

// Counts the pale bands on a line from the pith to the bark.
fn count_painted_rings(tab: BrowserTab) -> Int {
  middle = width_of(tab, "#rings") / 2.0
  var count = 0, was_pale = false
  for offset in 0..(middle - 1.0).to_int_clamped() {
    is_pale = tab.color_at(css("#rings"), middle + F64(offset), middle).r > 150
    if is_pale and not was_pale { count += 1 }
    was_pale = is_pale
  }

  count
}

test "a year adds one ring to the slice, and to its caption" {
  set_time_limit(120s)
  tab = open_page()
  expect count_painted_rings(tab) == 5
  tab.click("Next year")
  wait(1s)
  expect count_painted_rings(tab) == 6

  // Five rings of 0.8 mm and one of 6.1 mm make a radius of 10.1 mm.
  caption = "6 rings: 5 from the giant’s shade and 1 since. The trunk is 2.0 cm across"
  expect text_of(tab, ".ring-count").starts_with(caption)
}

// How many pixels east of the pith each dark line is, on a screen that has two dots to a pixel.
fn dark_lines(tab: BrowserTab) -> List<F64> {
  middle = width_of(tab, "#rings") / 2.0
  offsets = List.filled_by((2.0 * middle).to_int_clamped(), dot => F64(dot) / 2.0 + 0.25)
  reds = offsets.map(offset => tab.color_at(css("#rings"), middle + offset, middle).r)
  var lines = List<F64>()
  for dot in 1..reds.size - 1 {
    if reds[dot] < reds[dot - 1] and reds[dot] <= reds[dot + 1] { lines.push(offsets[dot]) }
  }

  lines
}

test "an old trunk's slice has a line where each year's wood ends" {
  set_time_limit(180s)

  // Kit's first seven rings are too fine for the screen, and so are the last nine of a whole race.
  (years, last_clear_ring) = each((30, 36), (80, 78))
  tab = open_saved(no_chores(2, years))
  look_closely_at(tab, kit)
  widths = left_alone(2, years).plants[kit].rings.map(ring => ring.width)
  expect text_of(tab, ".ring-count")
    .starts_with("{7 + years} rings: 7 from the giant’s shade and {years} since.")

  // Due east of the pith, the wood takes up 43.54% of the picture's width.
  scale = 0.4354 * width_of(tab, "#rings") / F64(widths.sum())
  ends = List.filled_by(last_clear_ring - 7, year => scale * F64(widths[..8 + year].sum()))
  lines = dark_lines(tab).filter(line => ends[0] - 0.5 < line < ends[ends.size - 1] + 0.5)
  expect lines.size == ends.size
  for index, line in lines { expect line.is_near(ends[index], 0.5) }
}

// In pixels.
data Bar { left: F64, width: F64 }

// The strip's bars stand 72 pixels down, and this reads across them just above that.
fn painted_bars(tab: BrowserTab, density: F64 = 1.0) -> List<Bar> {
  var bars = List<Bar>(), run = 0
  dots = (width_of(tab, "#ring-strip") * density).to_int_clamped()
  for dot in 0..dots {
    opacity = tab.color_at(css("#ring-strip"), (F64(dot) + 0.5) / density, 69.5).a
    expect opacity is 0 | 255
    if opacity == 0 and run > 0 {
      bars.push(Bar { left: F64(dot - run) / density, width: F64(run) / density })
    }

    run = if opacity == 0 { 0 } else { run + 1 }
  }

  bars
}

// How many bars are to the left of each space that has the giant's mark under it.
fn marked_places(tab: BrowserTab, bars: [Bar]) -> List<Int> {
  var places = List<Int>()
  for index in 1..bars.size {
    space = (bars[index - 1].left + bars[index - 1].width + bars[index].left) / 2.0
    if tab.color_at(css("#ring-strip"), space, 76.5).a > 128 { places.push(index) }
  }

  places
}

test "on a phone, each ring has a bar of its own, and the giant's fall is marked" {
  set_time_limit(400s)
  tab = open_saved(no_chores(2, 80))
  (name, count, waited, density) =
    each(("Kit", 87, 7, 1.0), ("Faye", 90, 10, 1.0), ("Faye", 90, 10, 1.5), ("Hana", 23, 1, 1.0))
  tab.resize(360, 740, pixel_ratio: density)
  tab.click(name)
  wait(1s)
  bars = painted_bars(tab, density)
  expect bars.size == count and bars.all(bar => bar.width == bars[0].width and bar.width >= 2.0)
  expect marked_places(tab, bars) == [waited]
}

test "the strip follows the replay, and each bar's height shows its ring's width" {
  set_time_limit(180s)
  tab = open_saved(no_chores(2, 80))
  tab.resize(360, 740)
  tab.click("Kit")
  tab.click("Replay from the ground")
  tab.type("Year of the replay", "12")
  wait(1s)
  bars = painted_bars(tab)
  expect bars.size == 19 and marked_places(tab, bars) == [7]
  widths = left_alone(2, 12).plants[kit].rings.map(ring => ring.width)
  widest = widths.max() else panic("Kit has rings")
  for index, bar in bars {
    // Every bar has 4 pixels, and the widest ring has the other 68.
    top = 68.0 - 68.0 * F64(widths[index]) / F64(widest)
    expect tab.color_at(css("#ring-strip"), bar.left + 1.0, top + 1.0).a == 255
    if top >= 1.0 {
      expect tab.color_at(css("#ring-strip"), bar.left + 1.0, top - 1.0).a == 0
    }
  }
}

test "the chosen plant's line passes through its height in each year" {
  set_time_limit(120s)
  tab = open_saved(no_chores(2, 30))
  tab.click("Kit")
  wait(1s)
  game = Game.restore(no_chores(2, 30))
  box = tab.bounding_box(css("#race-chart"))
  for year in [5, 20, 30] {
    x = 40.0 + (box.width - 60.0) * F64(year) / 80.0
    y = (box.height - 24.0) * (1.0 - F64(game.stand_in(year).plants[kit].height) / 3500.0)
    expect tab.color_at(css("#race-chart"), x, y) == TestColor { r: 0x35, g: 0xb8, b: 0x96, a: 255 }
  }
}

// The chart's color for a year, at a share of the way to its top.
fn chart_color(tab: BrowserTab, year: Int, share: F64) -> TestColor {
  box = tab.bounding_box(css("#race-chart"))
  x = 40.0 + (box.width - 60.0) * F64(year) / 80.0
  tab.color_at(css("#race-chart"), x, (box.height - 24.0) * (1.0 - share))
}

test "six cuts win the gap for Cleo, and the Breadth chart and the replay show Bo's two" {
  set_time_limit(400s)
  tab = open_saved(six_cuts(79))
  tab.click("Next year")
  wait(1s)
  expect text_of(tab, ".story h2") == "Cleo closed the gap"
  expect text_of(tab, ".story em") == "Left alone, it would have gone to Kit."
  expect text_of(tab, ".size span") == "31.93 m tall | 15.36 m wide"
  expect text_of(tab, ".ring-count").starts_with("85 rings")
  tab.click("Bo")
  wait(1s)
  expect text_of(tab, ".segmented [aria-pressed=true]") == "Height"
  expect chart_color(tab, 15, 24.0 / 35.0).a > 60
  tab.click(css(".segmented button", text: "Breadth"))
  wait(1s)

  // The roof's line is gone, both from where it was and from 24 m on this scale of 25.
  expect chart_color(tab, 15, 24.0 / 35.0).a == 0 and chart_color(tab, 15, 24.0 / 25.0).a == 0
  game = Game.restore(six_cuts(31))
  breadths = List.filled_by(32, year => game.stand_in(year).plants[bo].breadth)
  expect breadths[20] < breadths[19] - 200 and breadths[30] < breadths[29] - 200
  for year in [10, 19, 20, 29, 30] {
    expect chart_color(tab, year, F64(breadths[year]) / 2500.0)
      == TestColor { r: 0xa5, g: 0xd6, b: 0x6f, a: 255 }
  }

  tab.click("Replay from the ground")
  tab.type("Year of the replay", "20")
  expect text_of(tab, ".size span") == "11.41 m tall | 7.04 m wide"
  expect tab.texts(css(".bulletin p")).has("You cut back Bo for Cleo.")
}

fn lead_and_marks(tab: BrowserTab) -> (Text, Text) {
  (text_of(tab, ".lead"), text_of(tab, ".roster button:has(.mark-leader) b"))
}

test "the leader is named and marked from the year that it reaches the roof, in the replay too" {
  set_time_limit(300s)
  nobody: (Text, Text) = ("None of the twelve is in the roof.", "")
  kit_leads: (Text, Text) = ("Kit leads, with the broadest crown in the roof.", "Kit")
  tab = open_saved(no_chores(2, 52))
  expect lead_and_marks(tab) == nobody
  tab.click("Next year")
  expect lead_and_marks(tab) == kit_leads
  expect tab.attribute("Kit", "data-tip") == "A sapodilla · Leads the race"
  write_save(tab, no_chores(2, 80))
  tab.click("Replay from the ground")
  tab.type("Year of the replay", "52")
  expect lead_and_marks(tab) == nobody
  tab.type("Year of the replay", "53")
  expect lead_and_marks(tab) == kit_leads
}

test "the journal has the latest first, and forgets a chore that's taken back" {
  set_time_limit(120s)
  tab = open_page()
  expect journal(tab).is_empty()
  tab.click("Stake")
  tab.click("Next year")
  tab.click("Hana")
  tab.click("Stake")
  tab.click("Take it back")
  tab.click("Clear vines")
  chores = journal(tab).filter(entry => entry.contains("You"))
  expect chores == ["Year 1 You cleared Hana’s vines.", "Year 0 You staked Cleo."]
}
