// Where the camera stands.
import ../rules/space { Vec, blend, golden_angle, heading }
import ./camera { Pose }

// From the edge of the gap. Over the years it backs away and climbs, to keep the crowns in view.
pub fn from_edge(year: F64, bearing: F64) -> Pose {
  progress = min(1.0, year / 45.0)
  eye = heading(bearing).times(-blend(9.5, 19.0, progress)).at_height(blend(4.0, 8.0, progress))
  Pose { eye, bearing, pitch: blend(0.14, 0.36, progress), zoom: blend(0.5, 0.56, progress) }
}

// From the floor, looking straight up. The view narrows and slowly turns as the crowns rise.
pub fn from_ground(year: F64, bearing: F64, place: Vec) -> Pose {
  progress = min(1.0, year / 65.0)
  Pose {
    eye: place.at_height(0.15),
    bearing: bearing + year * 0.012,
    pitch: 1.55,
    zoom: blend(0.25, 0.62, progress),
  }
}

// Of a few places near the middle, the one that's farthest from any stem.
pub fn resting_place(stems: [Vec]) -> Vec {
  places =
    List.filled_by(24, index => heading(F64(index) * golden_angle).times(0.6 * F64(index).sqrt()))
  places.max_by(place => stems.map(stem => stem.minus(place).length().ordered_bits()).min() else 0)
    else Vec {}
}

pub fn between(from: Pose, to: Pose, share: F64) -> Pose {
  Pose {
    eye: from.eye.toward(to.eye, share),
    bearing: blend(from.bearing, to.bearing, share),
    pitch: blend(from.pitch, to.pitch, share),
    zoom: blend(from.zoom, to.zoom, share),
  }
}
