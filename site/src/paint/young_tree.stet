// One of the twelve, at any size from a seedling to a tree in the roof.
import browser
import ../rules/shape { Leaf, Shape }
import ../rules/space { Vec, heading }
import ./brush { Point, noise }
import ./color
import ./easel { Easel, Limb }
import ./stamps { Tone }
import ./tableau { Figure }

const living_bark = color.hex(0xb09a78)
const dead_bark = color.hex(0x85887f)
const bamboo = color.hex(0xe8d5a0)
const most_tufts = 60.0

// One of the five leaves, or a tuft of the foliage that fills in round them.
data Spray { point: Vec, radius: F64, is_leaf: Bool, turn: F64 }

pub fn paint(easel: Easel, figure: Figure, opacity: F64) {
  if figure.soundness <= 0.0 { return }
  stem = stem_of(figure.shape)
  bark = dead_bark.mixed(living_bark.mixed(color.foliage(figure.species), 0.2), figure.greenness)
  easel.pen.global_alpha = figure.soundness * opacity
  if figure.is_staked { paint_stake(easel, figure.shape) }
  easel.paint_limb(stem, bark)
  paint_sprays(easel, figure, tufts_of(figure))
  for leaf in Leaf.all {
    easel.paint_limb(bough(stem, figure.shape.leaf_point(leaf)), bark)
  }

  paint_sprays(easel, figure, leaves_of(figure))
  if figure.vines > 0.0 { paint_vine(easel, stem, figure.vines) }
  easel.pen.global_alpha = 1
}

pub fn paint_shadow(easel: Easel, figure: Figure) {
  easel.paint_pool(
    figure.shape.foot,
    0.8 + 2.0 * figure.shape.trunk_radius,
    color.shadow,
    0.8 * figure.soundness,
  )
}

// The stem ends at the fork, below the crown.
fn stem_of(shape: Shape) -> Limb {
  fork_height = max(shape.center.up * 0.55, shape.center.up - shape.radius)
  fork = shape.foot.toward(shape.center, 0.8).at_height(fork_height)
  radius = 0.022 + shape.trunk_radius
  Limb {
    from: shape.foot,
    bend: shape.foot.at_height(fork.up / 2.0),
    to: fork,
    radius,
    tip_radius: radius * 0.65,
  }
}

fn bough(stem: Limb, tip: Vec) -> Limb {
  bend = stem.to.toward(tip, 0.2).at_height((stem.to.up + tip.up) / 2.0)
  Limb { from: stem.to, bend, to: tip, radius: stem.tip_radius * 0.65, tip_radius: 0.005 }
}

fn leaves_of(figure: Figure) -> List<Spray> {
  Leaf.all.map(leaf => Spray {
    point: figure.shape.leaf_point(leaf),
    radius: 0.44 * figure.shape.radius.pow(0.6),
    is_leaf: true,
    turn: F64(Int(leaf) + figure.id),
  })
}

// Each tuft keeps its place in the crown, and new ones swell from nothing as the crown spreads.
fn tufts_of(figure: Figure) -> List<Spray> {
  // A crown that lets more light through has smaller tufts, so that more sky shows between them.
  fullness = 1.0 - 0.7 * F64(figure.species.openness) / 100.0
  count = (14.0 * (figure.shape.radius - 0.6)).clamp(0.0, most_tufts)
  List.filled_by(count.ceil().to_int_clamped(), index => {
    level = 1.3 * (F64(index) * 0.755).floor_mod(1.0) - 0.55
    reach = (1.0 - level * level).sqrt() * (0.3 + 0.5 * noise(index, figure.id).sqrt())
    Spray {
      point: figure.shape.in_crown(heading(F64(index) * 3.58).times(reach).at_height(level)),
      radius: fullness * (0.3 + 0.24 * figure.shape.radius) * min(1.0, count - F64(index)),
      is_leaf: false,
      turn: F64(index),
    }
  })
}

fn paint_sprays(easel: Easel, figure: Figure, take sprays: List<Spray>) {
  if figure.greenness <= 0.0 { return }
  sprays.sort_with((a, b) => easel.camera.is_farther(a.point, b.point))
  for spray in sprays {
    seen = easel.camera.sight(spray.point)
    if not easel.camera.shows(seen, spray.radius) { continue }
    kinds = if spray.is_leaf { easel.stamps.leaves } else { easel.stamps.tufts }
    radius = spray.radius * figure.greenness * seen.scale
    squash = 0.5 + 0.5 * easel.roundness_at(spray.point)
    tone = tone_of(easel, figure, spray)
    kinds[Int(figure.species)].press(easel.pen, tone, seen.at, radius, squash, spray.turn)
  }
}

fn tone_of(easel: Easel, figure: Figure, spray: Spray) -> Tone {
  is_lit = easel.sunshine_at(spray.point, owner: :plant(figure.id)) > 50
  is_underneath = spray.point.up < figure.shape.center.up
  if is_lit == is_underneath { :shaded } else if is_lit { :sunlit } else { :deep }
}

fn paint_stake(easel: Easel, shape: Shape) {
  height = min(shape.center.up * 0.8, 3.0)
  for leg in 0..3 {
    foot = shape.foot.plus(heading(2.1 * F64(leg) + 0.6).times(height * 0.3))
    top = foot.toward(shape.foot.at_height(height * 0.8), 1.2)
    pole = Limb { from: foot, bend: foot.toward(top, 0.5), to: top, radius: 0.03, tip_radius: 0.03 }
    easel.paint_limb(pole, bamboo)
  }
}

// A heavier load of vines winds farther up the stem.
fn paint_vine(easel: Easel, stem: Limb, load: F64) {
  steps = 48
  turns = 1.5 + stem.to.up.sqrt()
  var coil = List<Point>()
  easel.pen.fill_style = color.vine.css()
  for step in 0..=steps {
    share = (0.5 + 0.5 * load) * F64(step) / F64(steps)
    around = heading(share * turns * 6.3).times(stem.radius_at(share) + 0.08)
    seen = easel.camera.sight(stem.point_at(share).plus(around))
    coil.push(seen.at)
    length = (0.16 + 0.02 * stem.to.up) * (0.7 + load) * min(seen.scale, 60.0)
    if step % 5 == 4 {
      brush.leaflet(easel.pen, seen.at, F64(step) * 2.0, length, 0.6)
    }
  }

  brush.line(easel.pen, coil, color.vine.css(), 1.2 + load)
}
