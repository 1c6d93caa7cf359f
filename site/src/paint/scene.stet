// The whole gap, painted from back to front.
import ../rules/chore { PlantId }
import ../rules/shape { Leaf }
import ../rules/space { Vec }
import ./brush { Frame, Pen }
import ./camera { Camera, Pose }
import ./easel { Easel }
import ./floor
import ./old_forest
import ./stamps { Stamps }
import ./sunbeams
import ./tableau { Tableau }
import ./tags
import ./young_tree

pub data Scene { tableau: Tableau, pose: Pose, sun: Vec, chosen: PlantId, leaf: Leaf }

pub fn paint(pen: Pen, frame: Frame, scene: Scene, stamps: Stamps) {
  camera = Camera(scene.pose, frame)
  easel = Easel { pen, camera, stamps, sun: scene.sun, crowns: scene.tableau.crowns }
  var figures = copy scene.tableau.figures
  figures.sort_with((a, b) => camera.is_farther(a.shape.center, b.shape.center))
  rays = sunbeams.trace(scene.tableau.crowns, scene.sun)

  old_forest.paint(easel, scene.tableau.neighbors)
  sunbeams.paint_dapples(easel, rays)
  floor.paint_litter(easel)
  floor.paint_undergrowth(easel, scene.tableau.year)
  sunbeams.paint_shafts(easel, rays)
  for figure in figures { young_tree.paint(easel, figure) }
  tags.paint(pen, camera, figures, scene.chosen, scene.leaf)
}
