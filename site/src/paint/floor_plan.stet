// The clearing from above, with north at the top, colored by the light that a sapling would find.
import browser
import ../rules/chore { PlantId, clearing_radius }
import ../rules/plant { Plant, Spot }
import ../rules/sky { Light }
import ../rules/stand { Stand }
import ../words
import ./brush { Frame, Pen, Point }
import ./color
import ./compass

// In centimeters.
const span = 1440.0
const tile = 70
const tiles_from_middle = 10
const tiles_across = 2 * tiles_from_middle + 1

pub data Reading { spot: Spot, light: Light }

pub data FloorPlan {
  readings: List<Reading>,
  plants: List<Plant>,
  sapling: PlantId,
  target: Spot,
  is_allowed: Bool,
}

pub fn survey(stand: Stand, id: PlantId) -> List<Reading> {
  var readings = List<Reading>()
  for row in -tiles_from_middle..=tiles_from_middle {
    for column in -tiles_from_middle..=tiles_from_middle {
      if row * row + column * column > tiles_from_middle * tiles_from_middle { continue }
      spot = Spot { east: column * tile, north: row * tile }
      readings.push(Reading { spot, light: stand.light_at(id, spot) })
    }
  }

  readings
}

fn place(frame: Frame, spot: Spot) -> Point {
  Point {
    x: frame.width * (0.5 + F64(spot.east) / span),
    y: frame.height * (0.5 - F64(spot.north) / span),
  }
}

pub fn spot_at(frame: Frame, point: Point) -> Spot {
  Spot {
    east: ((point.x / frame.width - 0.5) * span).round().to_int_clamped(),
    north: ((0.5 - point.y / frame.height) * span).round().to_int_clamped(),
  }
}

pub fn paint(pen: Pen, frame: Frame, plan: FloorPlan) {
  paint_light(pen, frame, plan.readings)
  compass.paint(pen, frame)
  (from, to) = (place(frame, plan.plants[plan.sapling].spot), place(frame, plan.target))
  mark = if plan.is_allowed or from == to { "#fff" } else { "#ff6f55" }
  brush.line(pen, [from, to], mark, 1.5)
  for id, plant in plan.plants {
    if not plant.is_alive() { continue }
    at = place(frame, plant.spot)
    brush.disc(pen, at, 7.5, color.shadow.css())
    brush.disc(pen, at, 5.5, color.foliage(plant.species).css())

    // At the top of the map, a name goes under its stem, so that it can't cover the N.
    y = if at.y < 34.0 { at.y + 17.0 } else { at.y - 17.0 }
    brush.label(pen, words.name(id), Point { x: at.x, y }, size: 11)
  }

  brush.hoop(pen, to, 10.0, color.shadow.css(), 5.0)
  brush.hoop(pen, to, 10.0, mark, 2.5)
}

// The browser blends the readings as it enlarges them.
fn paint_light(pen: Pen, frame: Frame, readings: [Reading]) {
  pixels = light_pixels(readings) else return
  middle = place(frame, Spot { east: 0, north: 0 })
  side = frame.width * F64(tiles_across * tile) / span
  pen.save()
  brush.disc(pen, middle, frame.width * F64(clearing_radius) / span, "#000")
  pen.clip()
  pen.image_smoothing_quality = :high
  pen.draw_image(pixels, middle.x - side / 2.0, middle.y - side / 2.0, side, side)
  pen.restore()
}

// A picture with one pixel for each tile. The colors run from the darkest spot to the brightest, so
// that small differences show.
fn light_pixels(readings: [Reading]) -> HTMLCanvasElement? {
  lights = readings.map(reading => reading.light)
  (least, most) = (try lights.min(), try lights.max())
  canvas = document.create_element("canvas")
  canvas.width = tiles_across
  canvas.height = tiles_across
  pen = try canvas.get_context("2d")

  // The first coat spills onto the tiles beyond the survey, which would otherwise darken the rim.
  for spill in [1, 0] {
    for reading in readings {
      share = F64(reading.light - least) / F64(max(1, most - least))
      x = tiles_from_middle + reading.spot.east / tile
      y = tiles_from_middle - reading.spot.north / tile
      pen.fill_style = color.hex(0x12332c).mixed(color.hex(0xedc95f), share * share).css()
      pen.fill_rect(x - spill, y, 1 + 2 * spill, 1)
      pen.fill_rect(x, y - spill, 1, 1 + 2 * spill)
    }
  }

  canvas
}
