// Small strokes that all the pictures use.
import browser
import math { tau }
import ./color { Color }

pub type Pen = CanvasRenderingContext2D

// In CSS pixels.
pub data Frame { width: F64 = 0.0, height: F64 = 0.0 }
pub data Point { x: F64, y: F64 }

pub fn Point.distance_to(self, other: Point) -> F64 { (@x - other.x).hypot(@y - other.y) }

pub fn Point.moved(self, angle: F64, distance: F64) -> Point {
  Point { x: @x + distance * angle.cos(), y: @y + distance * angle.sin() }
}

// A number from 0 to 1 that looks random, but is the same in every frame.
pub fn noise(index: Int, salt: Int = 0) -> F64 {
  wild = (F64(index) * 12.9898 + F64(salt) * 78.233 + 1.0).sin() * 43758.5453
  wild - wild.floor()
}

pub fn disc(pen: Pen, center: Point, radius: F64, fill: Str) {
  pen.fill_style = fill
  pen.begin_path()
  pen.arc(center.x, center.y, radius, 0, tau)
  pen.fill()
}

pub fn hoop(pen: Pen, center: Point, radius: F64, stroke: Str, width: F64) {
  pen.stroke_style = stroke
  pen.line_width = width
  pen.begin_path()
  pen.arc(center.x, center.y, radius, 0, tau)
  pen.stroke()
}

pub fn glow(pen: Pen, center: Point, radius: F64, tint: Color, opacity: F64) {
  fade = pen.create_radial_gradient(center.x, center.y, 0, center.x, center.y, radius)
  fade.add_color_stop(0, tint.css(opacity))
  fade.add_color_stop(0.35, tint.css(opacity * 0.4))
  fade.add_color_stop(1, tint.css(0.0))
  pen.fill_style = fade
  pen.fill_rect(center.x - radius, center.y - radius, 2.0 * radius, 2.0 * radius)
}

pub fn path(pen: Pen, points: [Point]) {
  pen.begin_path()
  for point in points { pen.line_to(point.x, point.y) }
}

pub fn line(pen: Pen, points: [Point], stroke: Str, width: F64) {
  path(pen, points)
  pen.stroke_style = stroke
  pen.line_width = width
  pen.stroke()
}

// Words with a dark edge, which can be read over leaves or sky.
pub fn label(pen: Pen, text: Str, at: Point, tint: Color = color.paper, size: Int = 12) {
  pen.font = "600 {size}px system-ui, sans-serif"
  pen.text_align = :center
  pen.text_baseline = :middle
  pen.stroke_style = color.shadow.css(0.85)
  pen.line_width = 3.5
  pen.stroke_text(text, at.x, at.y)
  pen.fill_style = tint.css()
  pen.fill_text(text, at.x, at.y)
}

// A pointed leaf in the pen's own color. `plumpness` is its width, for a length of 1.
pub fn leaflet(pen: Pen, base: Point, angle: F64, length: F64, plumpness: F64) {
  tip = base.moved(angle, length)
  widest = base.moved(angle, length * 0.6)
  left = widest.moved(angle + tau / 4.0, length * plumpness)
  right = widest.moved(angle - tau / 4.0, length * plumpness)
  pen.begin_path()
  pen.move_to(base.x, base.y)
  pen.quadratic_curve_to(left.x, left.y, tip.x, tip.y)
  pen.quadratic_curve_to(right.x, right.y, base.x, base.y)
  pen.fill()
}
