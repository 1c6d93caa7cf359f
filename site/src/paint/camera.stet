// A very wide lens, which takes in the floor and the roof at once. Its projection is stereographic,
// so a ball of leaves stays round wherever it is in the picture.
import math { pi }
import ../rules/space { Vec, heading }
import ./brush { Frame, Point }

// `bearing` and `pitch` are in radians, and the pitch is always upward.
pub data Pose { eye: Vec, bearing: F64, pitch: F64, zoom: F64 }

// Where something appears. `scale` is how many pixels a meter takes up there.
pub data Sighting { at: Point, scale: F64, distance: F64 }

pub type Camera {
  pub readonly pose: Pose,
  pub readonly frame: Frame,
  forward: Vec,
  right: Vec,
  above: Vec,
}

pub fn Camera.new(pose: Pose, frame: Frame) -> Camera {
  ahead = heading(pose.bearing)
  Camera {
    pose,
    frame,
    forward: ahead.times(pose.pitch.cos()).at_height(pose.pitch.sin()),
    right: heading(pose.bearing + pi / 2.0),
    above: ahead.times(-pose.pitch.sin()).at_height(pose.pitch.cos()),
  }
}

fn Camera.focal_length(self) -> F64 { @pose.zoom * min(@frame.height, @frame.width * 1.2) }

pub fn Camera.sight(self, point: Vec) -> Sighting {
  offset = point.minus(@pose.eye)
  distance = offset.length()

  // The lens has no picture of what's straight behind it, so that's sent far out of the frame.
  scale = 2.0 * @focal_length() / max(distance + offset.dot(@forward), 0.001)
  x = @frame.width / 2.0 + scale * offset.dot(@right)
  y = @frame.height / 2.0 - scale * offset.dot(@above)
  Sighting { at: Point { x, y }, scale, distance }
}

pub fn Camera.is_farther(self, point: Vec, other: Vec) -> Bool {
  point.minus(@pose.eye).length() > other.minus(@pose.eye).length()
}

// How far clockwise something that stands upright at a point is turned in the picture.
pub fn Camera.tilt_at(self, point: Vec) -> F64 {
  (foot, head) = (@sight(point).at, @sight(point.plus(Vec { up: 0.1 })).at)
  (head.x - foot.x).atan2(foot.y - head.y)
}

// Whether any of a ball with this radius would show.
pub fn Camera.shows(self, seen: Sighting, radius: F64) -> Bool {
  reach = radius * seen.scale
  -reach < seen.at.x < @frame.width + reach and -reach < seen.at.y < @frame.height + reach
}

// The middle and the radius of the circle round all that's over `elevation` radians above the
// horizon.
pub fn Camera.circle_above(self, elevation: F64) -> (Point, F64) {
  ahead = @focal_length() * ((elevation - @pose.pitch) / 2.0).tan()
  behind = @focal_length() * ((pi - elevation - @pose.pitch) / 2.0).tan()
  (Point { x: @frame.width / 2.0, y: @frame.height / 2.0 - ahead - behind }, (behind - ahead).abs())
}
