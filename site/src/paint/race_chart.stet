// Each plant's height or breadth, year by year.
import ../rules/canopy { roof_height }
import ../rules/chore { PlantId }
import ../rules/game { Measure }
import ../rules/space { meters }
import ../rules/species { Species }
import ../rules/stand { last_year }
import ../words
import ./brush { Frame, Pen, Point }
import ./color

// In meters. The picture reaches up to `top`, with a line at every `step` below that.
data Scale { top: Int, step: Int }

table scale_of(measure: Measure) -> Scale {
  :height  => Scale { top: 35, step: 10 }
  :breadth => Scale { top: 25, step: 5 }
}

// `sizes` has one for each year that the plant has been alive, in centimeters.
pub data SizeHistory { id: PlantId, species: Species, sizes: List<Int>, is_alive: Bool }
pub data RaceChart { measure: Measure, histories: List<SizeHistory>, chosen: PlantId }

fn place(frame: Frame, scale: Scale, year: Int, size: F64) -> Point {
  Point {
    x: 40.0 + (frame.width - 60.0) * F64(year) / F64(last_year),
    y: (frame.height - 24.0) * (1.0 - size / F64(scale.top)),
  }
}

pub fn paint(pen: Pen, frame: Frame, chart: RaceChart) {
  scale = scale_of(chart.measure)
  paint_axes(pen, frame, scale)
  if chart.measure == :height { paint_roof(pen, frame, scale) }
  for history in chart.histories.sorted_by(history => history.id == chart.chosen) {
    is_chosen = history.id == chart.chosen
    points = List.filled_by(
      history.sizes.size,
      year => place(frame, scale, year, meters(history.sizes[year])),
    )
    tip = points.last() else continue
    ink = color.foliage(history.species).css(if is_chosen { 1.0 } else { 0.6 })
    brush.line(pen, points, ink, if is_chosen { 3.5 } else { 1.3 })
    if history.is_alive {
      brush.disc(pen, tip, 3.5, ink)
    } else {
      brush.label(pen, "×", tip, tint: color.faint)
    }

    if is_chosen {
      brush.label(pen, words.name(history.id), Point { x: tip.x, y: tip.y - 13.0 })
    }
  }
}

fn paint_axes(pen: Pen, frame: Frame, scale: Scale) {
  for size in 0..scale.top by scale.step {
    left = place(frame, scale, 0, F64(size))
    brush.line(pen, [left, place(frame, scale, last_year, F64(size))], color.faint.css(0.15), 1.0)
    brush.label(pen, "{size} m", Point { x: 18.0, y: left.y }, tint: color.faint, size: 10)
  }

  for year in 20..=last_year by 20 {
    at = Point { x: place(frame, scale, year, 0.0).x - 4.0, y: frame.height - 9.0 }
    brush.label(pen, "year {year}", at, tint: color.faint, size: 10)
  }
}

fn paint_roof(pen: Pen, frame: Frame, scale: Scale) {
  roof = place(frame, scale, 0, roof_height)
  brush.line(pen, [roof, place(frame, scale, last_year, roof_height)], color.faint.css(0.7), 1.0)
  brush.label(
    pen,
    "the roof",
    Point { x: roof.x + 26.0, y: roof.y - 9.0 },
    tint: color.faint,
    size: 10,
  )
}
