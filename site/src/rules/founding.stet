// The gap as the giant left it. A save holds only the gap's number, so saved races depend on each
// number here, on `golden_angle`, and on the order of the random draws.
import math { tau }
import random { Rng }
import ./neighbor { Neighbor }
import ./plant { Plant, Ring, Spot }
import ./space { golden_angle, heading }
import ./species { Species }

pub const seedling_count = 12
const neighbor_count = 11

// Three of each species, in a loose spiral.
pub fn seedlings(seed: Int) -> List<Plant> {
  claim result.size == seedling_count
  claim every plant in result { plant.is_alive() and plant.rings.size == plant.years_waited }
  claim every plant in result { plant.reserve == 3 }

  var rng = random.new(seed)
  var kinds = List.filled_by(seedling_count, index => Species.all[index % Species.all.size])
  rng.shuffle(edit kinds)
  first_bearing = tau * rng.float()
  var plants = List<Plant>()
  for index in 0..seedling_count {
    distance = 165.0 * (F64(index) + 0.8).sqrt() + 30.0 * rng.float()
    place = heading(first_bearing + golden_angle * F64(index) + 0.2 * rng.float()).times(distance)
    spot = Spot { east: place.east.to_int_clamped(), north: place.north.to_int_clamped() }
    plants.push(seedling(kinds[index], spot, edit rng))
  }

  plants
}

// The patient ones have waited for years in the giant's shade, and have thin rings to show for it.
fn seedling(species: Species, spot: Spot, edit rng: Rng) -> Plant {
  years_waited = if species.is_patient() { rng.between(4, 11) } else { rng.between(1, 2) }
  Plant {
    species,
    spot,
    height: rng.between(95, 150),
    breadth: rng.between(85, 115),
    years_waited,
    rings: List.filled(years_waited, Ring { width: 8, light: 20 }),
    vines: if rng.chance(0.3) { rng.between(20, 40) } else { 0 },
  }
}

// They're in order, clockwise from north.
pub fn neighbors(seed: Int) -> List<Neighbor> {
  claim every neighbor in result { neighbor.first_edge == neighbor.edge }

  var rng = random.stream(seed, -1)
  var ring = List<Neighbor>()
  for index in 0..neighbor_count {
    bearing = tau * (F64(index) + 0.3 * rng.float()) / F64(neighbor_count)
    crown_height = rng.between(2330, 2560)
    edge = rng.between(880, 1060)
    pace = u8(rng.between(7, 12))
    ring.push(Neighbor { bearing, crown_height, edge, first_edge: edge, pace })
  }

  ring
}
