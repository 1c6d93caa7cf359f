// The forest floor: fallen leaves, ferns, and the giant itself as it rots.
import browser
import math { tau }
import ../rules/space { Vec, blend, golden_angle, heading }
import ./brush { noise }
import ./color { Color }
import ./easel { Easel, Limb }
import ./stamps { Tone }

const litter = color.hex(0x6b4d26)
const moss = color.hex(0x46692c)
const giant_bark = color.hex(0x86694a)
const heartwood = color.hex(0xcfa266)
const stump = Vec { east: -10.0, north: -0.8 }
const giant_foot = Vec { east: -8.5, north: 3.0 }
const giant_top = Vec { east: 16.0, north: 22.0 }
const years_to_rot = 70.0

pub fn paint_litter(easel: Easel) {
  for index in 0..600 {
    point = heading(tau * noise(index, 1)).times(15.0 * noise(index, 2).sqrt())
    seen = easel.camera.sight(point)
    if not easel.camera.shows(seen, 0.2) { continue }
    length = 0.13 * seen.scale
    easel.pen.fill_style = litter.mixed(moss, noise(index, 3)).css(0.2 + 0.5 * noise(index))
    easel.pen.begin_path()
    easel.pen.ellipse(
      seen.at.x,
      seen.at.y,
      length,
      0.6 * length * easel.roundness_at(point),
      noise(index, 4) - 0.5,
      0,
      tau,
    )
    easel.pen.fill()
  }
}

// The ferns grow outside the clearing, so they never hide a seedling.
pub fn paint_undergrowth(easel: Easel, year: F64) {
  for index in reverse 16..170 { paint_fern(easel, index) }
  easel.pen.global_alpha = giant_opacity(easel.camera.pose.eye)
  paint_giant(easel, min(1.0, year / years_to_rot))
  easel.pen.global_alpha = 1
  for index in reverse 0..16 { paint_fern(easel, index) }
}

fn paint_fern(easel: Easel, index: Int) {
  depth = F64(index) / 170.0
  point = heading(F64(index) * golden_angle + 0.3 * noise(index)).times(8.0 + 18.0 * depth)
  radius = 0.8 + 0.7 * noise(index, 1) + 1.8 * depth
  seen = easel.camera.sight(point)
  if not easel.camera.shows(seen, radius) or seen.distance < 6.0 { return }
  is_lit = easel.sunshine_at(point) > 50
  tone: Tone = if is_lit {
    :sunlit
  } else if noise(index, 2) > 2.0 * depth {
    :shaded
  } else {
    :deep
  }

  easel.stamps.fern.press(
    easel.pen,
    tone,
    seen.at,
    radius * seen.scale,
    turn: easel.camera.tilt_at(point),
  )
}

// The giant lies to the northwest, and fades before it can come between the viewer and the
// seedlings.
fn giant_opacity(eye: Vec) -> F64 {
  nearness = eye.dot(heading(-tau / 8.0))
  ((7.0 - nearness) / 3.0).clamp(0.0, 1.0).powi(2)
}

// It sinks and greens as `decay` goes from 0 to 1.
fn paint_giant(easel: Easel, decay: F64) {
  radius = blend(1.3, 0.25, decay)
  (from, to) = (giant_foot.at_height(radius), giant_top.at_height(radius * 0.7))
  log = Limb { from, bend: from.toward(to, 0.5), to, radius, tip_radius: radius * 0.7, flare: 0.0 }
  bark = giant_bark.mixed(moss, decay.sqrt())
  for plank in 0..14 {
    side = F64(plank) / 7.0 - 1.0
    tint =
      bark.mixed(moss, max(0.0, -side)).mixed(color.shadow, 0.2 * noise(plank) + 0.3 * (side + 1.0))
    easel.paint_strip(log, side, 1.0, tint)
  }

  paint_break(easel, log, heartwood.mixed(bark, decay.sqrt()))
  paint_stump(easel, radius, bark)
}

// The giant's own rings show where it broke.
fn paint_break(easel: Easel, log: Limb, wood: Color) {
  end = easel.camera.sight(log.from)
  for ring in 0..12 {
    radius = log.radius * end.scale * (1.0 - F64(ring) / 12.0)
    edge = List.filled_by(
      36,
      step => end.at.moved(tau * F64(step) / 36.0, radius * (0.92 + 0.25 * noise(step, 7))),
    )
    brush.path(easel.pen, edge)
    easel.pen.fill_style = wood.mixed(color.shadow, if ring % 2 == 0 { 0.6 } else { 0.48 }).css()
    easel.pen.fill()
  }
}

fn paint_stump(easel: Easel, radius: F64, bark: Color) {
  for splinter in 0..16 {
    outward = heading(F64(splinter) * golden_angle)
    from = stump.plus(outward.times(1.3))
    to = stump.plus(outward.times(0.9)).at_height(radius * (4.2 - 0.16 * F64(splinter)))
    limb = Limb { from, bend: to.at_height(to.up * 0.6), to, radius: 0.5, tip_radius: 0.0 }
    easel.paint_limb(limb, bark.mixed(color.shadow, 0.15 + 0.3 * noise(splinter)))
  }
}
