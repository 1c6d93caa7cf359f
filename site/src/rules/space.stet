// A point or a direction, in meters from the middle of the gap's floor.
pub data Vec { east: F64 = 0.0, north: F64 = 0.0, up: F64 = 0.0 }

pub fn Vec.plus(self, other: Vec) -> Vec {
  Vec { east: @east + other.east, north: @north + other.north, up: @up + other.up }
}

pub fn Vec.minus(self, other: Vec) -> Vec {
  Vec { east: @east - other.east, north: @north - other.north, up: @up - other.up }
}

pub fn Vec.times(self, factor: F64) -> Vec {
  Vec { east: @east * factor, north: @north * factor, up: @up * factor }
}

pub fn Vec.dot(self, other: Vec) -> F64 {
  @east * other.east + @north * other.north + @up * other.up
}

pub fn Vec.length(self) -> F64 { @dot(self).sqrt() }

pub fn Vec.at_height(self, up: F64) -> Vec { Vec { ..self, up } }

// The level direction that's `angle` radians clockwise from north.
pub fn heading(angle: F64) -> Vec { Vec { east: angle.sin(), north: angle.cos() } }

// In radians. Things that each turn this far from the last never line up, so they spread evenly, as
// a sunflower's seeds do. Don't make it more exact: it places the seedlings and the vines' strands,
// so any change would regrow people's saved races differently.
pub const golden_angle = 2.4

pub fn meters(centimeters: Int) -> F64 { F64(centimeters) / 100.0 }

// The value that's `share` of the way from one to the other.
pub fn blend(from: F64, to: F64, share: F64) -> F64 { from + (to - from) * share }

pub fn Vec.toward(self, other: Vec, share: F64) -> Vec { @plus(other.minus(self).times(share)) }
