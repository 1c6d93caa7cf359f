// The whole gap, painted from back to front.
import ../rules/space { Vec }
import ../rules/stand { Stand }
import ./brush { Frame, Pen }
import ./camera { Camera, Pose }
import ./easel { Easel }
import ./old_forest
import ./stamps { Stamps }

pub data Scene { stand: Stand, pose: Pose, sun: Vec }

pub fn paint(pen: Pen, frame: Frame, scene: Scene, stamps: Stamps) {
  camera = Camera(scene.pose, frame)
  easel = Easel { pen, camera, stamps, sun: scene.sun, crowns: scene.stand.crowns() }
  old_forest.paint(easel, scene.stand.neighbors.map(neighbor => neighbor.shape()))
}
