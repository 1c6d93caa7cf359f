// What a forester can do for a plant.
import json { Json }
import ./founding { seedling_count }
import ./plant { Plant, Spot }

pub const stake_lifetime = 8
pub const settling_years = 2

// In centimeters.
pub const tallest_transplant = 400
pub const clearing_radius = 650
pub const elbow_room = 90

pub type PlantId = Int where 0 <= it < seedling_count
pub type Work = clear_vines | stake | transplant(Spot)
pub data Chore { plant: PlantId, work: Work }

pub Work is Json
pub Chore is Json

pub type Refusal =
  | race_over
  | already_tended
  | dead
  | no_vines
  | already_staked
  | too_stout
  | too_tall
  | outside_clearing
  | crowded

// Why the plants as they stand rule out this chore, if they do.
pub fn Chore.obstacle(self, plants: [Plant]) -> Refusal? {
  require plants.size == seedling_count

  plant = plants[@plant]
  if not plant.is_alive() { return :dead }
  match @work {
    :clear_vines if plant.vines == 0 => :no_vines
    :stake if plant.is_stout() => :too_stout
    :stake if plant.stake_years > 0 => :already_staked
    :transplant(_) if plant.height > tallest_transplant => :too_tall
    :transplant(spot) if not is_in_clearing(spot) => :outside_clearing
    :transplant(spot) if plants.any(other => crowds(other, spot)) => :crowded
    else => none
  }
}

pub fn is_in_clearing(spot: Spot) -> Bool {
  F64(spot.east).hypot(F64(spot.north)) <= F64(clearing_radius)
}

// A plant crowds its own spot too, so nobody wastes a year on moving it an inch.
fn crowds(plant: Plant, spot: Spot) -> Bool {
  east = plant.spot.east - spot.east
  north = plant.spot.north - spot.north
  plant.is_alive() and east * east + north * north < elbow_room * elbow_room
}

pub fn Work.done_to(self, plant: Plant) -> Plant {
  match self {
    :clear_vines => Plant { ..plant, vines: 0 }
    :stake => Plant { ..plant, lean: 0, stake_years: stake_lifetime }

    // The stake stays behind, but the vines come along in the root ball.
    :transplant(spot) => Plant { ..plant, spot, shock_years: settling_years, stake_years: 0 }
  }
}
