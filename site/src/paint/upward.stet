// The upward view: one mark for each patch of a Sky. It's laid out like a sun-path chart, with
// north at the top and east on the right.
import browser
import math { pi, tau }
import ../rules/canopy { Cover, Patch, forest_openness }
import ../rules/dome
import ../rules/sky { Sky }
import ../rules/space { Vec }
import ../rules/species { Species }
import ../rules/stand { Stand }
import ../words
import ./brush { Frame, Pen, Point, noise }
import ./color { Color }
import ./compass

// The room round the dome for the points of the compass.
const margin = 16.0

const chinks_per_patch = 0.15

// `species` has each plant's, and `marked` has the indexes of the patches that get a gold dot.
pub type Upward { sky: Sky, species: List<Species>, marked: List<Int> }

// The picture of a sky that's over one of this stand's leaves.
pub fn Upward.new(stand: Stand, sky: Sky, marked: [Int] = []) -> Upward {
  Upward { sky, species: stand.plants.map(plant => plant.species), marked }
}

fn dome_radius(frame: Frame) -> F64 { max(1.0, frame.width / 2.0 - margin) }
fn patch_width(frame: Frame) -> F64 { 2.0 * dome_radius(frame) / F64(dome.patches_across) }

pub fn place(frame: Frame, direction: Vec) -> Point {
  radius = dome_radius(frame)
  Point {
    x: frame.width / 2.0 + direction.east * radius,
    y: frame.height / 2.0 - direction.north * radius,
  }
}

// The level part of the direction that's painted at a point.
pub fn direction_at(frame: Frame, point: Point) -> Vec {
  middle = frame.width / 2.0
  Vec { east: point.x - middle, north: middle - point.y }.times(1.0 / dome_radius(frame))
}

pub fn paint(pen: Pen, frame: Frame, upward: Upward) {
  zenith = place(frame, Vec {})
  pen.save()
  brush.disc(pen, zenith, dome_radius(frame), "#c4e4fa")
  pen.clip()
  brush.glow(pen, zenith, dome_radius(frame) * 1.6, color.hex(0x74b9f5), 1.0)
  paint_gloom(pen, frame, upward.sky)
  for index, patch in upward.sky.patches {
    if patch.cover is not :open { paint_leaf(pen, frame, index, patch, upward.species) }
  }

  paint_chinks(pen, frame, upward.sky)
  paint_marks(pen, frame, upward)
  pen.restore()
  brush.hoop(pen, zenith, dome_radius(frame), "#2c4a40", 4.0)
  paint_names(pen, frame, upward)
  compass.paint(pen, frame)
}

// Under old trees the leaves overlap, and only the chinks show any blue.
fn paint_gloom(pen: Pen, frame: Frame, sky: Sky) {
  side = patch_width(frame)
  gloom = color.shadow.css()
  for index, direction in dome.directions {
    if sky.patches[index].openness > forest_openness { continue }
    brush.disc(pen, place(frame, direction), side * 0.72, gloom)

    // The outermost patches reach all the way to the horizon.
    if direction.up < 0.3 {
      brush.disc(pen, place(frame, direction.times(1.03)), side, gloom)
    }
  }
}

// What one patch of gloom lets through is too small to see, so each chink gathers several patches'.
fn paint_chinks(pen: Pen, frame: Frame, sky: Sky) {
  side = patch_width(frame)
  pen.fill_style = "#a5d2f8"
  var gathered = 0.0
  for index, patch in sky.patches {
    if not 0 < patch.openness <= forest_openness { continue }
    gathered += F64(patch.openness) / 100.0
    if noise(index, 3) > chinks_per_patch { continue }
    between_leaves = place(frame, dome.directions[index]).moved(tau * noise(index, 4), 0.6 * side)
    fill_oval(pen, between_leaves, side * side * gathered, pi * noise(index, 6))
    gathered = 0.0
  }
}

// Each has a dark edge, so that it shows on blue sky and on a quamwood's yellow leaves. A patch
// that stays in the gloom has gained little, so its dot is small.
fn paint_marks(pen: Pen, frame: Frame, upward: Upward) {
  for index in upward.marked {
    at = place(frame, dome.directions[index])
    is_in_gloom = upward.sky.patches[index].openness <= forest_openness
    radius = patch_width(frame) * if is_in_gloom { 0.17 } else { 0.32 }
    brush.disc(pen, at, 1.35 * radius, color.shadow.css(0.6))
    brush.disc(pen, at, radius, color.sunlight.css())
  }
}

// A leaf hides as much of its square as the patch stops of the light.
fn paint_leaf(pen: Pen, frame: Frame, index: Int, patch: Patch, species: [Species]) {
  side = patch_width(frame)
  is_in_gloom = patch.openness <= forest_openness
  stopped = F64(100 - patch.openness) / 100.0
  area = side * side * if is_in_gloom { stopped } else { with_overlap(stopped) }
  direction = dome.directions[index]
  dimness = if is_in_gloom { 0.7 - 0.5 * direction.up } else { 0.25 }
  pen.fill_style =
    tint(patch.cover, species).mixed(color.shadow, dimness + 0.25 * noise(index)).css()
  fill_oval(pen, place(frame, direction), area, pi * noise(index, 1))
}

fn fill_oval(pen: Pen, middle: Point, area: F64, turn: F64) {
  half_width = (area / pi / 1.8).sqrt()
  pen.begin_path()
  pen.ellipse(middle.x, middle.y, half_width * 1.8, half_width, turn, 0, tau)
  pen.fill()
}

// Large leaves overlap, so they have to be larger still to hide this share of the sky. The curve
// was fitted to leaves at random angles.
fn with_overlap(share: F64) -> F64 { share + 0.45 * share.powi(8) }

fn tint(cover: Cover, species: [Species]) -> Color {
  match cover {
    :plant(id) => color.foliage(species[id])
    :neighbor(index) => color.old_leaves.mixed(color.hex(0x4f8f45), noise(index, 5))
    :vine => color.vine
    :forest | :open => color.old_leaves.mixed(color.shadow, 0.3)
  }
}

// Names each plant that takes up much of the sky.
fn paint_names(pen: Pen, frame: Frame, upward: Upward) {
  for id in 0..upward.species.size {
    var total = Vec {}, count = 0
    for index, patch in upward.sky.patches {
      if patch.cover != :plant(id) { continue }
      total = total.plus(dome.directions[index])
      count += 1
    }

    if count >= 40 {
      brush.label(pen, words.name(id), place(frame, total.times(1.0 / F64(count))))
    }
  }
}
