// The large picture of the gap.
import ../paint/camera { Pose }
import ../paint/scene { Scene }
import ../rules/space { Vec }
import ../state/race
import ../state/sundial
import ./picture { Picture }

const pose = Pose { eye: Vec { north: -10.0, up: 3.8 }, bearing: 0.0, pitch: 0.26, zoom: 0.52 }

pub view Clearing() {
  <Picture
    id="scene"
    aria-label="The gap"
    subject={:scene(Scene { stand: race.stand, pose, sun: sundial.direction })}
  />
}
