// What every part of the scene is painted with.
import browser
import math { tau }
import ../rules/canopy { Canopy, Cover, Crown, Percent }
import ../rules/space { Vec, blend }
import ./brush { Pen, Point }
import ./camera { Camera }
import ./color { Color }
import ./stamps { Stamps }

const limb_joints = 10

pub data Easel { pen: Pen, camera: Camera, stamps: Stamps, sun: Vec, crowns: List<Crown> }

// How much of the sun reaches a point, through every crown but its `owner`'s.
pub fn Easel.sunshine_at(self, point: Vec, owner: Cover = :open) -> Percent {
  if @sun.up <= 0.0 { return 0 }
  Canopy.over(point, @crowns.filter(crown => crown.owner != owner)).look(@sun).openness
}

// How round a level disc looks at a point, from 0 when it's edge on to 1.
pub fn Easel.roundness_at(self, point: Vec) -> F64 {
  offset = point.minus(@camera.pose.eye)
  offset.up.abs() / max(offset.length(), 0.001)
}

// A trunk or a branch, which curves toward `bend` on its way, and is wider by `flare` at its foot.
pub data Limb { from: Vec, bend: Vec, to: Vec, radius: F64, tip_radius: F64, flare: F64 = 0.5 }

pub fn Limb.point_at(self, share: F64) -> Vec {
  @from.toward(@bend, share).toward(@bend.toward(@to, share), share)
}

pub fn Limb.radius_at(self, share: F64) -> F64 {
  blend(@radius, @tip_radius, share) * (1.0 + @flare * (1.0 - share).powi(24))
}

pub fn Easel.paint_limb(self, limb: Limb, bark: Color) {
  @paint_strip(limb, -1.0, 1.0, bark.mixed(color.shadow, 0.4))
  @paint_strip(limb, -0.45, 0.9, bark.mixed(color.shadow, 0.18))
  @paint_strip(limb, 0.1, 0.7, bark)
}

pub fn Easel.paint_strip(self, limb: Limb, from_side: F64, to_side: F64, tint: Color) {
  @outline_strip(limb, from_side, to_side)
  @pen.fill_style = tint.css()
  @pen.fill()
}

// Makes a path round the length of a limb between two lines, where -1 and 1 are its edges.
pub fn Easel.outline_strip(self, limb: Limb, from_side: F64, to_side: F64) {
  var outward = List<Point>(), back = List<Point>()
  for joint in 0..=limb_joints {
    share = (F64(joint) / F64(limb_joints)).powi(2)
    seen = @camera.sight(limb.point_at(share))
    next = @camera.sight(limb.point_at(share + 0.01)).at
    across = (next.y - seen.at.y).atan2(next.x - seen.at.x) + tau / 4.0
    half_width = max(0.9, limb.radius_at(share) * seen.scale)
    outward.push(seen.at.moved(across, half_width * from_side))
    back.push(seen.at.moved(across, half_width * to_side))
  }

  brush.path(@pen, outward + back.reversed())
}

// A soft spot of color that lies on the floor.
pub fn Easel.paint_pool(self, point: Vec, radius: F64, tint: Color, opacity: F64) {
  seen = @camera.sight(point)
  if not @camera.shows(seen, radius) { return }
  @pen.save()
  @pen.transform(1, 0, 0, @roundness_at(point), seen.at.x, seen.at.y)
  brush.glow(@pen, Point { x: 0.0, y: 0.0 }, radius * seen.scale, tint, opacity)
  @pen.restore()
}
