// The leaves overhead, and what they do to one ray of light.
import ./space { Vec }

pub type Percent = Int where 0 <= it <= 100

// Beyond the neighbors' trunks, the old forest is an unbroken roof.
pub const roof_height = 24.0
pub const roof_radius = 16.0

// What filters through old trees, however many of them are in the way.
pub const forest_openness: Percent = 2

pub type Cover = open | forest | neighbor(Int) | plant(Int) | vine

// What a leaf sees in one direction. `cover` is the lowest thing in the way, and `openness` is the
// share of the light that gets past everything.
pub data Patch { cover: Cover, openness: Percent }

// A crown is a flattened ball of leaves.
pub data Crown { owner: Cover, center: Vec, radius: F64, half_depth: F64, openness: Percent }

// Whether a ray that starts at `eye` meets the crown. One that starts inside it always does.
pub fn Crown.is_hit(self, eye: Vec, direction: Vec) -> Bool {
  // Stretching the heights turns the crown into a sphere.
  stretch = @radius / @half_depth
  east = @center.east - eye.east
  north = @center.north - eye.north
  up = (@center.up - eye.up) * stretch
  outside = east * east + north * north + up * up - @radius * @radius
  if outside < 0.0 { return true }

  rise = direction.up * stretch
  along = east * direction.east + north * direction.north + up * rise
  pace = direction.east * direction.east + direction.north * direction.north + rise * rise
  along > 0.0 and along * along > outside * pace
}

// The crowns that could shade one point, from the lowest up.
pub type Canopy { eye: Vec, crowns: List<Crown> }

pub fn Canopy.over(eye: Vec, crowns: [Crown]) -> Canopy {
  // It keeps every crown that reaches above the eye, and adds none.
  claim every crown in crowns {
    if crown.center.up + crown.half_depth > eye.up {
      any it in result.crowns { identical(it, crown) }
    }
  }

  claim every crown in result.crowns {
    any it in crowns { identical(it, crown) }
  }

  higher = crowns.filter(crown => crown.center.up + crown.half_depth > eye.up)
  Canopy { eye, crowns: higher.sorted_by(crown => crown.center.up.ordered_bits()) }
}

pub fn Canopy.look(self, direction: Vec) -> Patch {
  // The upward view paints nothing on an open patch, so one must never hide any shade.
  claim if result.cover is :open { result.openness == 100 }
  claim (result.cover is :open)
    == not (@meets_roof(direction) or any crown in @crowns { crown.is_hit(@eye, direction) })

  // No more light gets through than any young crown in the way would pass.
  claim every crown in @crowns {
    if crown.owner is :plant(_) and crown.is_hit(@eye, direction) {
      result.openness <= crown.openness
    }
  }

  var cover = Cover.open
  var openness: Percent = 100
  var is_under_forest = @meets_roof(direction)
  for crown in @crowns {
    if not crown.is_hit(@eye, direction) { continue }
    if cover is :open { cover = crown.owner }
    if crown.owner is :plant(_) {
      openness = filtered(openness, crown.openness)
    } else {
      is_under_forest = true
    }
  }

  if not is_under_forest { return Patch { cover, openness } }
  if cover is :open { cover = :forest }
  Patch { cover, openness: filtered(openness, forest_openness) }
}

// What's left of some light after it has passed one more layer of leaves.
pub fn filtered(light: Percent, layer: Percent) -> Percent {
  claim result <= light and result <= layer
  claim (100 * result - light * layer).abs() <= 50

  (light * layer + 50) / 100
}

fn Canopy.meets_roof(self, direction: Vec) -> Bool {
  if @eye.up >= roof_height { return false }
  distance = (roof_height - @eye.up) / direction.up
  east = @eye.east + direction.east * distance
  north = @eye.north + direction.north * distance
  east * east + north * north > roof_radius * roof_radius
}
