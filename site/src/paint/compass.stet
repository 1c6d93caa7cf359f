// The four points, at the edges of a square picture. The map and the skies all lie this way round.
import ./brush { Frame, Pen, Point }
import ./color

// In pixels.
const inset = 6.0

fn points(frame: Frame) -> List<(Text, Point)> {
  (middle, far) = (frame.width / 2.0, frame.width - inset)
  [
    ("N", Point { x: middle, y: inset }),
    ("E", Point { x: far, y: middle }),
    ("S", Point { x: middle, y: far }),
    ("W", Point { x: inset, y: middle }),
  ]
}

pub fn paint(pen: Pen, frame: Frame) {
  for (letter, at) in points(frame) {
    brush.label(pen, letter, at, tint: color.hex(0x9db8ab), size: 10)
  }
}
