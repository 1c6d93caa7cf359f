// The whole gap, painted from back to front.
import ../rules/chore { PlantId }
import ../rules/shape { Leaf, Shape }
import ../rules/space { Vec }
import ./brush { Frame, Pen }
import ./camera { Camera, Pose }
import ./easel { Easel }
import ./floor
import ./old_forest
import ./stamps { Stamps }
import ./sunbeams
import ./tableau { Tableau }
import ./tags
import ./young_tree

pub data Scene { tableau: Tableau, pose: Pose, sun: Vec, chosen: PlantId, leaf: Leaf }

pub fn paint(pen: Pen, frame: Frame, scene: Scene, stamps: Stamps) {
  camera = Camera(scene.pose, frame)
  easel = Easel { pen, camera, stamps, sun: scene.sun, crowns: scene.tableau.crowns }
  var figures = copy scene.tableau.figures
  figures.sort_with((a, b) => camera.is_farther(a.shape.center, b.shape.center))
  rays = sunbeams.trace(scene.tableau.crowns, scene.sun)

  old_forest.paint(easel, scene.tableau.neighbors)

  // What lies flat on the floor can't be seen by someone who's lying there too.
  if scene.pose.eye.up > 2.0 {
    sunbeams.paint_dapples(easel, rays)
    floor.paint_litter(easel)
    for figure in figures { young_tree.paint_shadow(easel, figure) }
  }

  floor.paint_undergrowth(easel, scene.tableau.year)
  sunbeams.paint_shafts(easel, rays)
  chosen_leaf = scene.tableau.figures[scene.chosen].shape.leaf_point(scene.leaf)
  for figure in figures {
    opacity = if figure.id == scene.chosen {
      1.0
    } else {
      opacity_before(camera, figure.shape, chosen_leaf)
    }

    young_tree.paint(easel, figure, opacity)
  }

  tags.paint(pen, camera, figures, scene.chosen, scene.leaf)
}

// A crown fades as it comes between the camera and the chosen leaf.
fn opacity_before(camera: Camera, crown: Shape, leaf: Vec) -> F64 {
  if camera.is_farther(crown.center, leaf) { return 1.0 }
  seen = camera.sight(crown.center)
  (seen.at.distance_to(camera.sight(leaf).at) / (crown.radius * seen.scale)).powi(2)
    .clamp(0.25, 1.0)
}
