// The strands that vines draw across the sky of the plant that they climb. They decide how much
// light it loses, so saved races depend on each number here, and on `golden_angle`.
import ./dome
import ./space { Vec, golden_angle, heading }

const strand_count = 9

// For each patch of the dome, the load of vines that's enough to cover it.
pub const covering_loads: List<Int> = dome.directions.map(covering_load)

// The strands arrive one after another, and each thickens as the load grows.
fn covering_load(direction: Vec) -> Int {
  var least = Int.max_value()
  for strand in 0..strand_count {
    load = 2.0 + 7.0 * F64(strand) + 650.0 * distance_from(strand, direction)
    least = min(least, load.to_int_clamped())
  }

  least
}

// A strand is a wavy line that crosses the whole sky.
fn distance_from(strand: Int, direction: Vec) -> F64 {
  turn = F64(strand) * golden_angle + 0.5
  along = direction.dot(heading(turn))
  across = direction.dot(heading(turn + 1.57))
  (across - 0.5 * (turn * 1.7).sin() - 0.13 * (along * 5.0 + turn).sin()).abs()
}
