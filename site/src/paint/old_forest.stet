// The backdrop: the mist, the old trees and the hole in their roof.
import browser
import math { tau }
import ../rules/canopy { Cover, roof_height, roof_radius }
import ../rules/shape { Shape }
import ../rules/space { Vec, golden_angle, heading }
import ./brush { noise }
import ./color
import ./easel { Easel, Limb }
import ./stamps { Tone }

const mist = color.hex(0x2e5f55)
const soil = color.hex(0x1a2616)
const old_bark = color.hex(0x4d5140)
const tufts_per_crown = 34

pub fn paint(easel: Easel, neighbors: [Shape]) {
  paint_mist(easel)
  paint_sky(easel)
  paint_far_trunks(easel)
  paint_roof(easel)
  for index, neighbor in neighbors { paint_crown(easel, neighbor, index) }
  for neighbor in neighbors { paint_trunk(easel, neighbor) }
}

// The air is palest at the horizon, and darkens toward the floor and the roof.
fn paint_mist(easel: Easel) {
  (low, low_radius) = easel.camera.circle_above(-0.1)
  (high, high_radius) = easel.camera.circle_above(0.7)
  air = easel.pen.create_radial_gradient(high.x, high.y, high_radius, low.x, low.y, low_radius)
  air.add_color_stop(0, "#112b20")
  air.add_color_stop(0.75, mist.css())
  air.add_color_stop(1, soil.css())
  easel.pen.fill_style = air
  easel.pen.fill_rect(0, 0, easel.camera.frame.width, easel.camera.frame.height)
}

fn paint_sky(easel: Easel) {
  (pen, camera) = (easel.pen, easel.camera)
  rim = List.filled_by(48, step => {
    camera.sight(heading(tau * F64(step) / 48.0).times(roof_radius).at_height(roof_height)).at
  })

  brush.path(pen, rim)
  daylight = (easel.sun.up * 2.5).clamp(0.0, 1.0)
  pen.fill_style = color.hex(0xf0a078).mixed(color.hex(0xa9d6f8), daylight).css()
  pen.fill()
  pen.save()
  pen.clip()
  sun = camera.sight(camera.pose.eye.plus(easel.sun))
  brush.glow(pen, sun.at, 0.9 * sun.scale, color.paper, daylight)
  brush.disc(pen, sun.at, 0.035 * sun.scale, "#fff")
  pen.restore()
}

// Trees on the viewer's side of the gap would stand in the way, so their trunks are left out.
fn is_in_the_way(easel: Easel, foot: Vec) -> Bool {
  eye = easel.camera.pose.eye.at_height(0.0)
  eye.length() > 7.0 and foot.dot(eye) > 0.35 * foot.length() * eye.length()
}

fn paint_far_trunks(easel: Easel) {
  for index in reverse 0..90 {
    depth = F64(index) / 90.0
    foot = heading(F64(index) * golden_angle + noise(index)).times(19.0 + 36.0 * depth)
    if is_in_the_way(easel, foot) { continue }
    sway = heading(tau * noise(index, 1))
    radius = 0.2 + 0.3 * noise(index, 2)
    trunk = Limb {
      from: foot,
      bend: foot.plus(sway).at_height(12.0),
      to: foot.at_height(roof_height),
      radius,
      tip_radius: radius * 0.6,
    }

    easel.paint_strip(trunk, -1.0, 1.0, color.hex(0x10261f).mixed(mist, 0.15 + 0.6 * depth))
  }
}

fn paint_roof(easel: Easel) {
  for index in reverse 0..130 {
    depth = (F64(index) / 130.0).pow(1.5)
    radius = 3.8 + 6.0 * depth
    point = heading(F64(index) * golden_angle)
      .times(roof_radius + 1.5 + 40.0 * depth)
      .at_height(roof_height)
    easel.pen.global_alpha = 1.0 - 0.6 * depth
    paint_tuft(easel, point, radius, :deep, index)
  }

  easel.pen.global_alpha = 1
}

// The tufts go on from the top of the crown down, since it's always seen from below.
fn paint_crown(easel: Easel, crown: Shape, neighbor: Int) {
  for index in 0..tufts_per_crown {
    level = 0.45 - 1.4 * F64(index) / F64(tufts_per_crown)
    outward = heading(F64(index) * golden_angle + F64(neighbor)).times((1.0 - level * level).sqrt())
    point = crown.in_crown(outward.at_height(level).times(0.7 + 0.14 * noise(index, neighbor)))
    is_lit = level > -0.3 and easel.sunshine_at(crown.in_crown(outward.times(1.1))) > 50
    tone: Tone = if is_lit { :sunlit } else if level > -0.65 { :shaded } else { :deep }
    paint_tuft(easel, point, 0.9 + 0.26 * crown.radius, tone, index)
  }
}

fn paint_tuft(easel: Easel, point: Vec, radius: F64, tone: Tone, index: Int) {
  seen = easel.camera.sight(point)
  if not easel.camera.shows(seen, radius) { return }
  squash = 0.55 + 0.45 * easel.roundness_at(point)
  easel.stamps.old_tuft.press(easel.pen, tone, seen.at, radius * seen.scale, squash, F64(index))
}

fn paint_trunk(easel: Easel, tree: Shape) {
  if is_in_the_way(easel, tree.foot) { return }
  fork = tree.foot.at_height(tree.center.up - 8.0)
  for index in 0..4 {
    tip = tree.in_crown(heading(F64(index) * 1.7 + tree.foot.east).times(0.55).at_height(-0.6))
    bend = fork.toward(tip, 0.25).at_height(fork.up + 3.5)
    easel.paint_limb(Limb { from: fork, bend, to: tip, radius: 0.18, tip_radius: 0.02 }, old_bark)
  }

  bend = tree.foot.times(1.04).at_height(fork.up / 2.0)
  easel.paint_limb(
    Limb { from: tree.foot, bend, to: fork, radius: tree.trunk_radius, tip_radius: 0.27 },
    old_bark,
  )
}
