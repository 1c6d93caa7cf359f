// The old trees round the gap, whose crowns creep into it.
import ./shape { Shape }
import ./space { heading, meters }

// In centimeters, as are a neighbor's sizes.
const trunk_distance = 1350
const outward_reach = 500
const crown_half_depth = 350
const cut_depth = 200

// `bearing` is in radians from north. `edge` is how far its crown is from the middle of the gap,
// `first_edge` is how far it was in year 0, and `pace` is how much nearer it comes in a year.
pub data Neighbor { bearing: F64, crown_height: Int, edge: Int, first_edge: Int, pace: u8 }

pub fn Neighbor.shape(self) -> Shape {
  outer_edge = trunk_distance + outward_reach
  outward = heading(@bearing)
  Shape {
    foot: outward.times(meters(trunk_distance)),
    center: outward.times(meters(outer_edge + @edge) / 2.0).at_height(meters(@crown_height)),
    radius: meters(outer_edge - @edge) / 2.0,
    half_depth: meters(crown_half_depth),
    trunk_radius: 0.42,
  }
}

// It's the same tree, and its crown has moved neither outward nor past the middle.
pub spec fn only_creeps_inward(before: Neighbor, after: Neighbor) -> Bool {
  identical(after, Neighbor { ..before, edge: after.edge })
    and min(0, before.edge) <= after.edge <= before.edge
}

// A crown creeps inward each year, until it touches one of the young crowns or reaches the middle.
pub fn Neighbor.after_year(self, young_crowns: [Shape]) -> Neighbor {
  claim @edge - @pace <= result.edge <= @edge
  claim only_creeps_inward(self, result)

  if @edge < @pace or young_crowns.any(crown => are_touching(@shape(), crown)) { return self }
  Neighbor { ..self, edge: @edge - @pace }
}

pub fn Neighbor.cut_back(self) -> Neighbor {
  claim identical(result, Neighbor { ..self, edge: min(@edge + 200, @first_edge) })

  Neighbor { ..self, edge: min(@edge + cut_depth, @first_edge) }
}

// Twigs can mingle a little before either crown has to stop.
pub fn are_touching(a: Shape, b: Shape) -> Bool {
  apart = a.center.minus(b.center)
  sideways = apart.at_height(0.0).length() / (a.radius + b.radius)
  sideways.hypot(apart.up / (a.half_depth + b.half_depth)) < 0.92
}
