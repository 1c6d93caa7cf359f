// A bar for each ring, oldest on the left, so that even the thinnest rings can be counted.
import browser
import ../rules/plant { Ring }
import ./brush { Frame, Pen, Point }
import ./color
import ./ring_slice { wood_color }

// In pixels. A pitch is the distance from one bar to the next.
const widest_pitch = 12.0
const shortest_bar = 4.0
const room_for_mark = 24.0
const half_label = 42.0

// The first `years_waited` rings grew before the giant fell.
pub data RingStrip { rings: List<Ring>, years_waited: Int }

pub fn paint(pen: Pen, frame: Frame, strip: RingStrip) {
  widest_ring = strip.rings.map(ring => ring.width).max() else return

  // One place is left empty, where the giant fell.
  places = F64(strip.rings.size + 1)
  pitch = in_whole_dots(pen, min(widest_pitch, frame.width / places))
  bar_width = in_whole_dots(pen, 0.72 * pitch)
  left = in_whole_dots(pen, (frame.width - places * pitch) / 2.0)
  base = in_whole_dots(pen, frame.height - room_for_mark)
  for index, ring in strip.rings {
    place = if index < strip.years_waited { index } else { index + 1 }
    height = shortest_bar + (base - shortest_bar) * F64(ring.width) / F64(widest_ring)
    pen.fill_style = wood_color(ring).css()
    pen.fill_rect(left + F64(place) * pitch, base - height, bar_width, height)
  }

  fall = left + F64(strip.years_waited) * pitch + bar_width / 2.0
  mark_fall(pen, frame, Point { x: fall, y: base + 2.0 })
}

// Bars that began or ended partway across a dot of the canvas would blur into each other.
fn in_whole_dots(pen: Pen, pixels: F64) -> F64 {
  density = pen.get_transform().a
  (pixels * density).floor() / density
}

fn mark_fall(pen: Pen, frame: Frame, tip: Point) {
  brush.path(pen, [
    tip,
    Point { x: tip.x - 4.0, y: tip.y + 7.0 },
    Point { x: tip.x + 4.0, y: tip.y + 7.0 },
  ])
  pen.fill_style = color.faint.css()
  pen.fill()
  at = Point { x: min(max(tip.x, half_label), frame.width - half_label), y: tip.y + 15.0 }
  brush.label(pen, "the giant fell", at, tint: color.faint, size: 10)
}
