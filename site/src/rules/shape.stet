// Where a plant's stem, crown and leaves are. The light and the pictures both go by this.
import ./plant { Plant }
import ./space { Vec, heading, meters }
import ./species { Species }

// Every plant has five leaves, which become five boughs as it grows. The offsets are from the
// middle of the crown, as shares of its radius and its half depth.
pub table Leaf | eastward: F64 | northward: F64 | upward: F64 {
  top          | 0.0           | 0.0            | 1.0
  north        | 0.0           | 0.7            | 0.4
  east         | 0.7           | 0.0            | 0.4
  south        | 0.0           | -0.7           | 0.4
  west         | -0.7          | 0.0            | 0.4
}

// `center`, `radius` and `half_depth` are the crown's. All are in meters.
pub data Shape { foot: Vec, center: Vec, radius: F64, half_depth: F64, trunk_radius: F64 }

table crown_roundness(species: Species) -> F64 {
  :trumpet   => 0.4
  :quamwood  => 0.45
  :mahogany  => 0.6
  :sapodilla => 0.75
}

pub fn shape_of(plant: Plant) -> Shape {
  foot = plant.spot.point()
  height = meters(plant.height)
  radius = meters(plant.breadth) / 2.0
  half_depth = radius * crown_roundness(plant.species)

  // A stem leans toward the middle of the gap.
  inward = heading((-foot.east).atan2(-foot.north))
  sag = inward.times(height * F64(plant.lean).to_radians().sin())
  center = foot.plus(sag).at_height(height - half_depth)
  Shape { foot, center, radius, half_depth, trunk_radius: plant.trunk_radius() }
}

pub fn Shape.leaf_point(self, leaf: Leaf) -> Vec {
  @in_crown(Vec { east: leaf.eastward, north: leaf.northward, up: leaf.upward })
}

// The crown's surface is where `offset` has a length of 1.
pub fn Shape.in_crown(self, offset: Vec) -> Vec {
  @center.plus(offset.times(@radius).at_height(offset.up * @half_depth))
}
