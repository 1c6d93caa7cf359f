// A slice through a trunk, with a band for each ring. Paler wood grew in better light.
import browser
import math { tau }
import ../rules/plant { Ring }
import ./brush { Frame, Pen, Point }
import ./color { Color }

const bark = color.hex(0x3d2c1c)
const dim_wood = color.hex(0xa06a38)
const bright_wood = color.hex(0xf7e3b0)

pub fn paint(pen: Pen, frame: Frame, rings: [Ring]) {
  var remaining = rings.sum(ring => ring.width)
  scale = 0.43 * frame.width / F64(max(1, remaining))
  outline(pen, frame, 0.455 * frame.width)
  pen.fill_style = bark.css()
  pen.fill()
  for ring in reverse rings {
    outline(pen, frame, F64(remaining) * scale)
    pen.fill_style = wood_color(ring).css()
    pen.fill()
    pen.stroke_style = bark.css(0.8)
    pen.line_width = min(2.0, 0.3 * F64(ring.width) * scale)
    pen.stroke()
    remaining -= ring.width
  }
}

pub fn wood_color(ring: Ring) -> Color {
  dim_wood.mixed(bright_wood, (F64(ring.light) / 1000.0).sqrt())
}

// No trunk is quite round.
fn outline(pen: Pen, frame: Frame, radius: F64) {
  pith = Point { x: frame.width / 2.0, y: frame.height / 2.0 }
  edge = List.filled_by(72, step => {
    angle = tau * F64(step) / 72.0
    pith.moved(
      angle,
      radius * (1.0 + 0.03 * (3.0 * angle).sin() + 0.015 * (5.0 * angle + 1.0).sin()),
    )
  })

  brush.path(pen, edge)
  pen.close_path()
}
