// Each plant's height, year by year.
import ../rules/canopy { roof_height }
import ../rules/chore { PlantId }
import ../rules/space { meters }
import ../rules/species { Species }
import ../rules/stand { last_year }
import ../words
import ./brush { Frame, Pen, Point }
import ./color

const tallest = 35.0
const faint = color.hex(0xa3bbaf)

// `heights` has one for each year that the plant has been alive, in centimeters.
pub data Climb { id: PlantId, species: Species, heights: List<Int>, is_alive: Bool }
pub data HeightChart { climbs: List<Climb>, chosen: PlantId }

fn place(frame: Frame, year: Int, height: F64) -> Point {
  Point {
    x: 40.0 + (frame.width - 60.0) * F64(year) / F64(last_year),
    y: (frame.height - 24.0) * (1.0 - height / tallest),
  }
}

pub fn paint(pen: Pen, frame: Frame, chart: HeightChart) {
  paint_axes(pen, frame)
  for climb in chart.climbs.sorted_by(climb => climb.id == chart.chosen) {
    is_chosen = climb.id == chart.chosen
    points =
      List.filled_by(climb.heights.size, year => place(frame, year, meters(climb.heights[year])))
    tip = points.last() else continue
    ink = color.foliage(climb.species).css(if is_chosen { 1.0 } else { 0.6 })
    brush.line(pen, points, ink, if is_chosen { 3.5 } else { 1.3 })
    if climb.is_alive {
      brush.disc(pen, tip, 3.5, ink)
    } else {
      brush.label(pen, "×", tip, tint: faint)
    }

    if is_chosen {
      brush.label(pen, words.name(climb.id), Point { x: tip.x, y: tip.y - 13.0 })
    }
  }
}

fn paint_axes(pen: Pen, frame: Frame) {
  for height in 0..=30 by 10 {
    left = place(frame, 0, F64(height))
    brush.line(pen, [left, place(frame, last_year, F64(height))], faint.css(0.15), 1.0)
    brush.label(pen, "{height} m", Point { x: 18.0, y: left.y }, tint: faint, size: 10)
  }

  for year in 20..=last_year by 20 {
    at = Point { x: place(frame, year, 0.0).x - 4.0, y: frame.height - 9.0 }
    brush.label(pen, "year {year}", at, tint: faint, size: 10)
  }

  roof = place(frame, 0, roof_height)
  brush.line(pen, [roof, place(frame, last_year, roof_height)], faint.css(0.7), 1.0)
  brush.label(pen, "the roof", Point { x: roof.x + 26.0, y: roof.y - 9.0 }, tint: faint, size: 10)
}
