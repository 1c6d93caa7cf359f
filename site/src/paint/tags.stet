// The names over the plants, the mark on the chosen leaf, and which leaf a click lands on.
import ../rules/chore { PlantId }
import ../rules/shape { Leaf }
import ../words
import ./brush { Pen, Point }
import ./camera { Camera }
import ./color
import ./tableau { Figure }

// In pixels.
const finger_reach = 26.0

// The chosen plant is named first, and a name that would cover another is left out.
pub fn paint(pen: Pen, camera: Camera, figures: [Figure], chosen: PlantId, leaf: Leaf) {
  var taken = List<Point>()
  for figure in figures.sorted_by(figure => figure.id != chosen) {
    if figure.greenness <= 0.0 { continue }
    top = camera.sight(figure.shape.leaf_point(:top)).at
    at = Point { x: top.x, y: top.y - 20.0 }
    if taken.any(other => (other.x - at.x).abs() < 34.0 and (other.y - at.y).abs() < 14.0) {
      continue
    }

    taken.push(at)
    if figure.id == chosen {
      mark_leaf(pen, camera.sight(figure.shape.leaf_point(leaf)).at)
      brush.label(pen, words.name(figure.id), at, tint: color.sunlight, size: 15)
    } else {
      brush.label(pen, words.name(figure.id), at, size: 11)
    }
  }
}

fn mark_leaf(pen: Pen, at: Point) {
  brush.hoop(pen, at, 6.5, color.shadow.css(0.5), 3.5)
  brush.hoop(pen, at, 6.5, "#fff", 1.5)
  brush.disc(pen, at, 2.5, "#fff")
}

// The nearest living leaf, if the point is on or near its part of the crown.
pub fn leaf_at(camera: Camera, figures: [Figure], point: Point) -> (PlantId, Leaf)? {
  var nearest: (PlantId, Leaf)? = none
  var least = F64.infinity()
  for figure in figures {
    if figure.greenness <= 0.0 { continue }
    for leaf in Leaf.all {
      seen = camera.sight(figure.shape.leaf_point(leaf))
      miss = seen.at.distance_to(point)
      reach = max(finger_reach, 0.8 * figure.shape.radius * seen.scale)
      if miss < min(least, reach) { (nearest, least) = ((figure.id, leaf), miss) }
    }
  }

  nearest
}
