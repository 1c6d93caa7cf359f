// Where the camera stands.
import ../rules/space { blend, heading }
import ./camera { Pose }

// From the edge of the gap. Over the years it backs away and climbs, to keep the crowns in view.
pub fn from_edge(year: F64, bearing: F64) -> Pose {
  progress = 1.0 - (-year / 22.0).exp()
  eye = heading(bearing).times(-blend(9.5, 21.0, progress)).at_height(blend(4.0, 9.0, progress))
  Pose { eye, bearing, pitch: blend(0.12, 0.3, progress), zoom: blend(0.49, 0.58, progress) }
}
