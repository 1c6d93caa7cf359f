// The shafts of sunlight, which are traced through the same crowns that make each leaf's sky.
import browser
import ../rules/canopy { Canopy, Crown, roof_height }
import ../rules/space { Vec, golden_angle, heading }
import ./brush { noise }
import ./color
import ./easel { Easel, Limb }

const ray_count = 260
const opening_radius = 11.5

// A ray that gets in through the opening. It's at full strength down to `stop`, which is on the
// floor or in a young crown, and `strength` is the share of it that reaches `landing`, on the
// floor.
pub data Ray { index: Int, stop: Vec, landing: Vec, strength: F64 }

pub fn trace(crowns: [Crown], sun: Vec) -> List<Ray> {
  var rays = List<Ray>()
  if sun.up < 0.1 { return rays }
  for index in 0..ray_count {
    spread = opening_radius * (F64(index) / F64(ray_count)).sqrt()
    entry = heading(F64(index) * golden_angle).times(spread).at_height(roof_height)
    landing = along(entry, sun, 0.0)
    patch = Canopy.over(landing, crowns).look(sun)
    met = crowns.filter(crown => crown.is_hit(landing, sun))
    if met.any(crown => crown.owner is not :plant(_)) { continue }
    stop = along(entry, sun, met.map(crown => crown.center.up).max() else 0.0)
    rays.push(Ray { index, stop, landing, strength: F64(patch.openness) / 100.0 })
  }

  rays
}

// Where the sun's ray through a point is at another height.
fn along(point: Vec, sun: Vec, height: F64) -> Vec {
  point.plus(sun.times((height - point.up) / sun.up)).at_height(height)
}

pub fn paint_dapples(easel: Easel, rays: [Ray]) {
  for ray in rays {
    opacity = ray.strength * (0.12 + 0.4 * noise(ray.index))
    easel.paint_pool(ray.landing, 1.9, color.hex(0x8f9440), opacity)
  }
}

pub fn paint_shafts(easel: Easel, rays: [Ray]) {
  easel.pen.save()
  easel.pen.global_composite_operation = :lighter

  // The fewer rays there are, the more each one stands out in the gloom.
  brightness = 0.6 / F64(rays.size + 10).sqrt()
  for ray in rays {
    if ray.index % 3 == 0 and ray.stop.up < roof_height { paint_shaft(easel, ray, brightness) }
  }

  easel.pen.restore()
}

fn paint_shaft(easel: Easel, ray: Ray, brightness: F64) {
  top = along(ray.stop, easel.sun, roof_height + 3.0)
  radius = 0.06 + 0.4 * noise(ray.index, 1).powi(2)
  (from, to) = (easel.camera.sight(top).at, easel.camera.sight(ray.stop).at)
  fade = easel.pen.create_linear_gradient(from.x, from.y, to.x, to.y)
  fade.add_color_stop(0, color.sunlight.css(0.0))
  fade.add_color_stop(0.25, color.sunlight.css(brightness * 1.6))
  fade.add_color_stop(0.8, color.sunlight.css(brightness * 0.6))
  fade.add_color_stop(1, color.sunlight.css(0.0))
  easel.outline_strip(
    Limb {
      from: top,
      bend: top.toward(ray.stop, 0.8),
      to: ray.stop,
      radius,
      tip_radius: radius * 0.6,
    },
    -1.0,
    1.0,
  )
  easel.pen.fill_style = fade
  easel.pen.fill()
}
