// Where the camera stands.
import ../rules/space { blend, heading }
import ./camera { Pose }

// From the edge of the gap. Over the years it backs away and climbs, to keep the crowns in view.
pub fn from_edge(year: F64, bearing: F64) -> Pose {
  progress = min(1.0, year / 55.0)
  eye = heading(bearing).times(-blend(9.5, 18.0, progress)).at_height(blend(4.0, 8.0, progress))
  Pose { eye, bearing, pitch: blend(0.14, 0.36, progress), zoom: blend(0.5, 0.56, progress) }
}
