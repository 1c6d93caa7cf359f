// The sun's path, on a clear layer over the upward view, so that moving the sun repaints no leaves.
import browser
import ../rules/sky { Sky }
import ../rules/sun { Beam, Day }
import ./brush { Frame, Pen }
import ./color
import ./upward { place }

pub data SunPath { sky: Sky, day: Day, minute: Int }

pub fn paint(pen: Pen, frame: Frame, course: SunPath) {
  paint_solstices(pen, frame)
  paint_beads(pen, frame, course)
  paint_sun(pen, frame, course)
}

// All year, the sun stays between its paths at the two solstices.
fn paint_solstices(pen: Pen, frame: Frame) {
  pen.save()
  pen.set_line_dash([2, 5])
  for day in [sun.june_solstice, sun.december_solstice] {
    brush.line(
      pen,
      sun.beams(day).map(beam => place(frame, beam.direction)),
      color.sunlight.css(0.6),
      1.0,
    )
  }

  pen.restore()
}

// Each of the day's beams is a bead, which is large and gold if the beam gets through.
fn paint_beads(pen: Pen, frame: Frame, course: SunPath) {
  for beam in sun.beams(course.day) {
    share = F64(course.sky.patch_for(beam).openness) / 100.0
    bead = color.hex(0x8a8a5a).mixed(color.hex(0xff9d0a), share.sqrt())
    brush.disc(pen, place(frame, beam.direction), 1.1 + 1.6 * share, bead.css())
  }
}

fn paint_sun(pen: Pen, frame: Frame, course: SunPath) {
  now = Beam { minute: course.minute, direction: sun.direction(course.day, course.minute) }
  if now.direction.up <= 0.0 { return }
  brightness = F64(course.sky.patch_for(now).openness) / 100.0
  middle = place(frame, now.direction)
  brush.glow(pen, middle, 16.0 + 20.0 * brightness, color.paper, 0.25 + 0.75 * brightness)
  brush.disc(pen, middle, 7.0, color.hex(0xfffdf0).css(0.15 + 0.85 * brightness))
  brush.hoop(pen, middle, 7.5, "#ffc23d", 1.5)
}
