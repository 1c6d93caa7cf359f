// How the page names and prints things.
import math { tau }
import ./rules/canopy { Patch }
import ./rules/chore { PlantId, Refusal, Rival }
import ./rules/game { Measure }
import ./rules/neighbor { Neighbor }
import ./rules/news { Event }
import ./rules/plant { Death, Plant }
import ./rules/shape { Leaf }
import ./rules/species { Species }
import ./rules/stand { Stand }
import ./rules/sun { Day, noon }
import ./rules/trouble { Trouble }

const names: List<Text> = [
  "Ada", "Bo", "Cleo", "Dov", "Eli", "Faye", "Gil", "Hana", "Ivo", "Juno", "Kit", "Luz",
]

pub fn name(id: PlantId) -> Text { names[id] }

const compass_points: List<Text> = [
  "north", "north-northeast", "northeast", "east-northeast", "east", "east-southeast", "southeast",
  "south-southeast", "south", "south-southwest", "southwest", "west-southwest", "west",
  "west-northwest", "northwest", "north-northwest",
]

fn compass_point(bearing: F64) -> Text {
  nearest = (bearing / tau * F64(compass_points.size)).round().to_int_clamped()
  compass_points[nearest.floor_mod(compass_points.size)]
}

// As in "Bo" or "the north neighbor".
pub fn rival_name(rival: Rival, neighbors: [Neighbor]) -> Text {
  match rival {
    :plant(id) => name(id)
    :neighbor(index) => "the {compass_point(neighbors[index].bearing)} neighbor"
  }
}

pub table species_name(species: Species) -> Str {
  :trumpet   => "trumpet tree"
  :quamwood  => "quamwood"
  :mahogany  => "mahogany"
  :sapodilla => "sapodilla"
}

pub table character(species: Species) -> Str {
  :trumpet   => "A sprinter that shades the rest, and dies at 34, short of the roof."
  :quamwood  => "Fast and hungry. In shade it bolts upward, and its soft stem bends."
  :mahogany  => "Steady. It bears some shade, and climbs well when the light comes."
  :sapodilla => "Patient. In deep shade it spreads out flat, and waits for its turn."
}

pub table leaf_name(leaf: Leaf) -> Str {
  :top   => "Top"
  :north => "North"
  :east  => "East"
  :south => "South"
  :west  => "West"
}

pub table measure_name(measure: Measure) -> Str {
  :height  => "Height"
  :breadth => "Breadth"
}

pub fn percent(thousandths: Int) -> Text { "{thousandths / 10}.{thousandths % 10}%" }

pub fn length(centimeters: Int) -> Text { "{centimeters / 100}.{centimeters % 100 / 10} m" }

pub fn exact_length(centimeters: Int) -> Text {
  "{centimeters / 100}.{(centimeters % 100).zero_pad(2)} m"
}

const months: List<Text> = [
  "January", "February", "March", "April", "May", "June", "July", "August", "September", "October",
  "November", "December",
]

const month_starts = [0, 31, 59, 90, 120, 151, 181, 212, 243, 273, 304, 334]

pub fn date(day: Day) -> Text {
  month = month_starts.count(start => start <= day) - 1
  "{months[month]} {day - month_starts[month] + 1}"
}

pub fn clock(minute: Int) -> Text {
  half = if minute < noon { "am" } else { "pm" }
  "{(minute / 60 + 11) % 12 + 1}:{(minute % 60).zero_pad(2)} {half}"
}

pub fn sunshine(minutes: Int) -> Text {
  if minutes == 0 { return "no sun" }
  if minutes < 60 { "{minutes} min of sun" } else { "{minutes / 60} h {minutes % 60} min of sun" }
}

// What becomes of a sunbeam that comes through this patch.
pub fn beam_fate(patch: Patch) -> Text {
  match patch.cover {
    :open => "full sun"
    :plant(id) => "in {name(id)}’s shade"
    :vine => "behind a vine"
    :neighbor(_) => "in a neighbor’s shade"
    :forest => "in the forest’s shade"
  }
}

// As in "Ada, Bo and Cleo".
fn name_list(ids: [PlantId]) -> Text {
  require ids.size > 0

  (others, last) = (ids[..ids.size - 1].map(name), name(ids[ids.size - 1]))
  if others.is_empty() { last } else { "{others.join(", ")} and {last}" }
}

pub fn headline(event: Event, plants: [PlantId], neighbors: [Neighbor]) -> Text {
  who = name_list(plants)
  match event {
    :tended(:clear_vines) => "You cleared {who}’s vines."
    :tended(:stake) => "You staked {who}."
    :tended(:transplant(_)) => "You transplanted {who}."
    :tended(:cut_back(rival)) => "You cut back {rival_name(rival, neighbors)} for {who}."
    :climbed_by_vine => "A vine found {who}."
    :snapped => "The storm snapped {who}."
    :died(:shade) => "{who} starved in the shade."
    :died(:old_age) => "{who} died of old age."
    :reached_roof => "{who} reached the roof."
  }
}

pub fn warning(trouble: Trouble, plant: Plant) -> Text {
  match trouble {
    :worn_out => "Will die of old age this year"
    :starving if plant.reserve == 0 => "Will starve this year"
    :starving => "Starving, {plant.reserve.with_noun("year", "years")} in reserve"
    :about_to_snap => "Will snap in this year’s storm"
    :leaning => "Leans {plant.lean}°, could snap"
    :vines => "Vines {plant.vines}%"
  }
}

pub fn epitaph(death: Death) -> Text {
  match death.cause {
    :shade => "Starved in year {death.year + 1}"
    :old_age => "Died of old age in year {death.year + 1}"
  }
}

pub table excuse(refusal: Refusal) -> Text {
  :race_over        => "The race is over"
  :already_tended   => "Next year"
  :dead             => "It’s dead"
  :no_vines         => "It has none"
  :already_staked   => "It’s staked"
  :too_stout        => "Too stout to bend"
  :too_tall         => "Over 4 m tall"
  :outside_clearing => "That’s outside the clearing"
  :crowded          => "That’s too close to a stem"
  :no_cuts_left     => "No cuts left"
  :in_roof          => "In the roof"
  :cut_lately(year) => "Cut in year {year}"
  :gives_no_light   => "It would give no more light"
}

// What a cut would take from a crown.
pub fn loss(rival: Rival, stand: Stand) -> Text {
  match rival {
    :plant(id) => {
      (before, after) = (stand.plants[id].breadth, stand.plants[id].cut_back().breadth)
      "{name(id)} goes from {exact_length(before)} to {exact_length(after)} wide."
    }
    :neighbor(index) => {
      neighbor = stand.neighbors[index]
      "Its edge goes back {exact_length(neighbor.cut_back().edge - neighbor.edge)}."
    }
  }
}

pub fn lead(leader: PlantId?) -> Text {
  id = leader else return "None of the twelve is in the roof."
  "{name(id)} leads, with the broadest crown in the roof."
}

pub fn what_if(winner: PlantId?, winner_if_left_alone: PlantId?) -> Text {
  if winner == winner_if_left_alone { return "Left alone, it would have gone the same way." }
  who = if winner_if_left_alone is some(id) { name(id) } else { "the neighbors" }
  "Left alone, it would have gone to {who}."
}

pub fn summary(plant: Plant, troubles: [Trouble], is_leader: Bool, is_kept_clear: Bool) -> Text {
  warnings = troubles.map(trouble => " · {warning(trouble, plant)}").join("")
  rank = if is_leader { " · Leads the race" } else { "" }
  care = if is_kept_clear { " · Kept clear" } else { "" }
  "A {species_name(plant.species)}{rank}{warnings}{care}"
}
