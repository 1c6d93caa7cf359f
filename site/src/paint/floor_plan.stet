// The clearing from above, with north at the top, colored by the light that a sapling would find.
import browser
import ../rules/chore { PlantId, clearing_radius }
import ../rules/plant { Plant, Spot }
import ../rules/sky { Light }
import ../rules/stand { Stand }
import ../words
import ./brush { Frame, Pen, Point }
import ./color
import ./compass

// In centimeters.
const span = 1440.0
const tile = 70
const tiles_from_middle = 10

pub data Reading { spot: Spot, light: Light }

pub data FloorPlan {
  readings: List<Reading>,
  plants: List<Plant>,
  mover: PlantId,
  target: Spot,
  is_allowed: Bool,
}

pub fn survey(stand: Stand, id: PlantId) -> List<Reading> {
  var readings = List<Reading>()
  for row in -tiles_from_middle..=tiles_from_middle {
    for column in -tiles_from_middle..=tiles_from_middle {
      if row * row + column * column > tiles_from_middle * tiles_from_middle { continue }
      spot = Spot { east: column * tile, north: row * tile }
      readings.push(Reading { spot, light: stand.light_at(id, spot) })
    }
  }

  readings
}

fn place(frame: Frame, spot: Spot) -> Point {
  Point {
    x: frame.width * (0.5 + F64(spot.east) / span),
    y: frame.height * (0.5 - F64(spot.north) / span),
  }
}

pub fn spot_at(frame: Frame, point: Point) -> Spot {
  Spot {
    east: ((point.x / frame.width - 0.5) * span).round().to_int_clamped(),
    north: ((0.5 - point.y / frame.height) * span).round().to_int_clamped(),
  }
}

pub fn paint(pen: Pen, frame: Frame, plan: FloorPlan) {
  paint_light(pen, frame, plan.readings)
  compass.paint(pen, frame)
  (from, to) = (place(frame, plan.plants[plan.mover].spot), place(frame, plan.target))
  mark = if plan.is_allowed or from == to { "#fff" } else { "#ff6f55" }
  brush.line(pen, [from, to], mark, 1.5)
  for id, plant in plan.plants {
    if not plant.is_alive() { continue }
    at = place(frame, plant.spot)
    brush.disc(pen, at, 7.5, color.shadow.css())
    brush.disc(pen, at, 5.5, color.foliage(plant.species).css())

    // At the top of the map, a name goes under its stem, so that it can't cover the N.
    y = if at.y < 34.0 { at.y + 17.0 } else { at.y - 17.0 }
    brush.label(pen, words.name(id), Point { x: at.x, y }, size: 11)
  }

  brush.hoop(pen, to, 10.0, color.shadow.css(), 5.0)
  brush.hoop(pen, to, 10.0, mark, 2.5)
}

// The colors run from the darkest spot to the brightest, so that small differences show.
fn paint_light(pen: Pen, frame: Frame, readings: [Reading]) {
  lights = readings.map(reading => reading.light)
  (least, most) = (lights.min() else return, lights.max() else return)
  side = frame.width * F64(tile) / span + 1.0
  pen.save()
  brush.disc(
    pen,
    place(frame, Spot { east: 0, north: 0 }),
    frame.width * F64(clearing_radius) / span,
    "#000",
  )
  pen.clip()
  for reading in readings {
    share = F64(reading.light - least) / F64(max(1, most - least))
    at = place(frame, reading.spot)
    pen.fill_style = color.hex(0x12332c).mixed(color.hex(0xedc95f), share * share).css()
    pen.fill_rect(at.x - side / 2.0, at.y - side / 2.0, side, side)
  }

  pen.restore()
}
