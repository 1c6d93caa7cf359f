// Small pictures of foliage, which are painted once and then stamped all over the scene.
import browser
import math { tau }
import ../rules/space { golden_angle }
import ../rules/species { Species }
import ./brush { Pen, Point, noise }
import ./color { Color }

const stamp_pixels = 192.0

pub type Tone = deep | shaded | sunlit

// A whorl of leaflets. `plumpness` is a leaflet's width, for a length of 1.
data Whorl { leaflets: Int, plumpness: F64 }

table whorl_of(species: Species) -> Whorl {
  :trumpet   => Whorl { leaflets: 9, plumpness: 0.36 }
  :quamwood  => Whorl { leaflets: 15, plumpness: 0.13 }
  :mahogany  => Whorl { leaflets: 7, plumpness: 0.3 }
  :sapodilla => Whorl { leaflets: 6, plumpness: 0.5 }
}

// It has a picture for each Tone.
pub type Stamp { pictures: List<HTMLCanvasElement> }

// `leaves` and `tufts` have a stamp for each species.
pub data Stamps { old_tuft: Stamp, fern: Stamp, leaves: List<Stamp>, tufts: List<Stamp> }

type Pattern = leaf(Whorl) | tuft(Whorl) | fern

pub fn Stamps.new() -> Stamps {
  Stamps {
    old_tuft: carve(:tuft(Whorl { leaflets: 5, plumpness: 0.7 }), color.old_leaves),
    fern: carve(:fern, color.hex(0x3f8050)),
    leaves: Species.all.map(species => carve(:leaf(whorl_of(species)), color.foliage(species))),
    tufts: Species.all.map(species => carve(:tuft(whorl_of(species)), color.foliage(species))),
  }
}

// `squash` is its height as a share of its width, and it's turned by `turn` radians before that.
pub fn Stamp.press(
  self,
  pen: Pen,
  tone: Tone,
  at: Point,
  radius: F64,
  squash: F64 = 1.0,
  turn: F64 = 0.0,
) {
  (cos, sin) = (turn.cos(), turn.sin())
  pen.save()
  pen.transform(cos, sin * squash, -sin, cos * squash, at.x, at.y)
  pen.draw_image(@pictures[Int(tone)], -radius, -radius, 2.0 * radius, 2.0 * radius)
  pen.restore()
}

fn toned(tint: Color, tone: Tone) -> Color {
  match tone {
    :deep => tint.mixed(color.shadow, 0.48)
    :shaded => tint.mixed(color.shadow, 0.1)
    :sunlit => tint.mixed(color.hex(0xf6ff9e), 0.4)
  }
}

fn carve(pattern: Pattern, tint: Color) -> Stamp {
  Stamp { pictures: Tone.all.map(tone => picture(pattern, toned(tint, tone))) }
}

// Each pattern is painted in the square from -1 to 1.
fn picture(pattern: Pattern, tint: Color) -> HTMLCanvasElement {
  canvas = document.create_element("canvas")
  canvas.width = stamp_pixels
  canvas.height = stamp_pixels
  pen = canvas.get_context("2d") else return canvas
  pen.translate(stamp_pixels / 2.0, stamp_pixels / 2.0)
  pen.scale(stamp_pixels / 2.0, stamp_pixels / 2.0)
  match pattern {
    :leaf(whorl) => paint_whorl(pen, whorl, Point { x: 0.0, y: 0.0 }, 1.0, tint, 0)
    :tuft(whorl) => paint_tuft(pen, whorl, tint)
    :fern => paint_fern(pen, tint)
  }

  canvas
}

// The outer whorls go on first, and are the darkest, so that the tuft looks round.
fn paint_tuft(pen: Pen, whorl: Whorl, tint: Color) {
  for index in reverse 0..30 {
    reach = (F64(index) / 30.0).sqrt() * (0.55 + 0.2 * noise(index))
    at = Point { x: 0.0, y: 0.0 }.moved(F64(index) * golden_angle, reach)
    paint_whorl(
      pen,
      whorl,
      at,
      0.25,
      tint.mixed(color.shadow, 0.5 * reach * noise(index, 2)),
      index,
    )
  }
}

fn paint_whorl(pen: Pen, whorl: Whorl, at: Point, radius: F64, tint: Color, salt: Int) {
  for index in 0..whorl.leaflets {
    angle = tau * (F64(index) + 0.3 * noise(index, salt)) / F64(whorl.leaflets) + F64(salt)
    length = radius * (0.8 + 0.2 * noise(salt, index))
    pen.fill_style = tint.mixed(color.shadow, 0.25 * noise(index, salt + 1)).css()
    brush.leaflet(pen, at, angle, length, whorl.plumpness)
  }
}

// A fern's root is in the middle, and its fronds arch out over the top half.
fn paint_fern(pen: Pen, tint: Color) {
  for frond in 0..7 {
    spread = F64(frond - 3) / 3.0
    var at = Point { x: 0.0, y: 0.0 }
    pen.fill_style = tint.mixed(color.shadow, 0.4 * noise(frond)).css()
    for step in 0..12 {
      angle = spread * (0.8 + 0.1 * F64(step)) - tau / 4.0
      at = at.moved(angle, 0.06 + 0.02 * noise(frond, 3))
      for side in [-1.1, 1.1] {
        brush.leaflet(pen, at, angle + side, 0.16 - 0.01 * F64(step), 0.4)
      }
    }
  }
}
