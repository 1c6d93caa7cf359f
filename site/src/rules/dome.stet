// The dome of the sky, cut into patches, with the light that each one sends in a year.
//
// The patches are the squares of a grid that's laid under the dome. Seen that way, equal areas give
// a level leaf equal skylight, so the picture of a sky is also a fair chart of its light.
import ./space { Vec }
import ./sun

pub const patches_across = 52

// What one patch of blue sky gives in a year, in the units of `Beam.strength`. All together they
// give about two fifths of the year's light, and the sun gives the rest.
pub const skylight = 560

// The direction of the middle of each patch.
pub const directions: List<Vec> = find_directions()

// For each square of the grid, the patch that's nearest to it.
const nearest_patches: List<Int> = find_nearest_patches()

// Each patch's skylight, plus every sunbeam that comes through it on each day of the year.
pub const yearly_light: List<u32> = add_up_year()
pub const open_field_light = yearly_light.sum(light => Int(light))

// The patch that a direction points through.
pub fn patch_at(direction: Vec) -> Int {
  nearest_patches[grid_line(direction.north) * patches_across + grid_line(direction.east)]
}

fn grid_line(offset: F64) -> Int {
  ((offset + 1.0) / 2.0 * F64(patches_across)).to_int_clamped(0, patches_across - 1)
}

fn square_middles() -> List<Vec> {
  List.filled_by(patches_across * patches_across, square => Vec {
    east: F64(2 * (square % patches_across) + 1) / F64(patches_across) - 1.0,
    north: F64(2 * (square / patches_across) + 1) / F64(patches_across) - 1.0,
  })
}

fn is_under_dome(point: Vec) -> Bool { point.length() < 1.0 }

fn find_directions() -> List<Vec> {
  square_middles().filter(is_under_dome).map(it => it.at_height((1.0 - it.dot(it)).sqrt()))
}

// A square that's outside the dome takes the patch at the nearer end of its row.
fn find_nearest_patches() -> List<Int> {
  var nearest = List<Int>(), passed = 0
  for middle in square_middles() {
    nearest.push(if is_under_dome(middle) or middle.east < 0.0 { passed } else { passed - 1 })
    if is_under_dome(middle) { passed += 1 }
  }

  nearest
}

fn add_up_year() -> List<u32> {
  var totals = List.filled(directions.size, u32(skylight))
  for day in 0..sun.days_in_year {
    for beam in sun.beams(day) { totals[patch_at(beam.direction)] += u32(beam.strength()) }
  }

  totals
}
