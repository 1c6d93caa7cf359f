// What a forester can do for a plant.
import json { Json }
import ./founding { seedling_count }
import ./plant { Plant, Spot }

// In centimeters.
pub const tallest_transplant = 400
pub const clearing_radius = 650
pub const elbow_room = 90

pub type PlantId = Int where 0 <= it < seedling_count

// Whose crown is cut. A neighbor goes by its index, which in an edited save may be any number.
pub type Rival = plant(PlantId) | neighbor(Int)
pub type Work = clear_vines | stake | transplant(Spot) | cut_back(Rival)

// What a chore's button stands for, before any spot or crown has been picked.
pub type WorkKind = clear_vines | stake | transplant | cut_back

pub table kind_of(work: Work) -> WorkKind {
  :clear_vines   => :clear_vines
  :stake         => :stake
  :transplant(_) => :transplant
  :cut_back(_)   => :cut_back
}

// `plant` is the one that the work is done for.
pub data Chore { plant: PlantId, work: Work }

pub Rival is Json
pub Work is Json
pub Chore is Json

pub type Refusal =
  | race_over
  | already_tended
  | dead
  | no_vines
  | already_staked
  | too_stout
  | too_tall
  | outside_clearing
  | crowded
  | no_cuts_left
  | in_roof
  | cut_lately(year: Int)
  | gives_no_light

// What README.md allows, in its own numbers. A cut has to meet the rules in cut.stet too.
pub spec fn is_possible(chore: Chore, plants: [Plant]) -> Bool {
  require plants.size == seedling_count

  plant = plants[chore.plant]
  plant.is_alive() and match chore.work {
    :clear_vines => plant.vines > 0
    :stake => plant.height < 1000 and plant.stake_years <= 0
    :transplant(spot) => plant.height <= 400 and is_free_ground(spot, plants)
    :cut_back(_) => true
  }
}

// Only the living take up room.
spec fn is_free_ground(spot: Spot, plants: [Plant]) -> Bool {
  squared_distance(spot, Spot { east: 0, north: 0 }) <= 650 * 650 and every other in plants {
    if other.is_alive() { squared_distance(other.spot, spot) >= 90 * 90 }
  }
}

spec fn squared_distance(a: Spot, b: Spot) -> Int {
  (a.east - b.east) * (a.east - b.east) + (a.north - b.north) * (a.north - b.north)
}

// Why this plant is past this kind of work, or has no need of it.
pub fn plant_refusal(kind: WorkKind, plant: Plant) -> Refusal? {
  if not plant.is_alive() { return :dead }
  match kind {
    :clear_vines if plant.vines == 0 => :no_vines
    :stake if plant.is_stout() => :too_stout
    :stake if plant.stake_years > 0 => :already_staked
    :transplant if plant.height > tallest_transplant => :too_tall
    else => none
  }
}

// Why nothing can be planted at this spot, if it can't.
pub fn spot_refusal(spot: Spot, plants: [Plant]) -> Refusal? {
  claim (result is none) == is_free_ground(spot, plants)

  if not is_in_clearing(spot) { return :outside_clearing }
  if plants.any(other => crowds(other, spot)) { :crowded } else { none }
}

pub fn is_in_clearing(spot: Spot) -> Bool {
  // A save may hold any numbers, so this doesn't square them until it knows that they're small.
  -clearing_radius <= spot.east <= clearing_radius
    and -clearing_radius <= spot.north <= clearing_radius
    and spot.east * spot.east + spot.north * spot.north <= clearing_radius * clearing_radius
}

// A plant crowds its own spot too, so nobody wastes a year on shifting it an inch.
fn crowds(plant: Plant, spot: Spot) -> Bool {
  east = plant.spot.east - spot.east
  north = plant.spot.north - spot.north
  plant.is_alive() and east * east + north * north < elbow_room * elbow_room
}

// What a chore does to the plant that it's done for. Each does its own job, and never another's for
// free, and nothing else about the plant changes.
pub spec fn does_only_its_job(work: Work, before: Plant, after: Plant) -> Bool {
  after == match work {
    :clear_vines => Plant { ..before, vines: 0 }
    :stake => Plant { ..before, lean: 0, stake_years: 8 }
    :transplant(spot) => Plant { ..before, spot, settling_years: 2, stake_years: 0 }
    :cut_back(_) => before
  }
}
