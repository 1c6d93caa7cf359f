// How the page names and prints things.
import ./rules/chore { PlantId }
import ./rules/shape { Leaf }
import ./rules/species { Species }

const names: List<Text> = [
  "Ada", "Bo", "Cleo", "Dov", "Eli", "Faye", "Gil", "Hana", "Ivo", "Juno", "Kit", "Luz",
]

pub fn name(id: PlantId) -> Text { names[id] }

pub table species_name(species: Species) -> Str {
  :trumpet   => "trumpet tree"
  :quamwood  => "quamwood"
  :mahogany  => "mahogany"
  :sapodilla => "sapodilla"
}

pub table character(species: Species) -> Str {
  :trumpet   => "A sprinter that shades the rest, and dies at 34, short of the roof."
  :quamwood  => "Fast and hungry. In shade it bolts upward, and its soft stem bends."
  :mahogany  => "Steady. It bears some shade, and climbs well when the light comes."
  :sapodilla => "Patient. In deep shade it spreads out flat, and waits for its turn."
}

pub table leaf_name(leaf: Leaf) -> Str {
  :top   => "Top"
  :north => "North"
  :east  => "East"
  :south => "South"
  :west  => "West"
}

pub fn percent(thousandths: Int) -> Text { "{thousandths / 10}.{thousandths % 10}%" }

pub fn length(centimeters: Int) -> Text { "{centimeters / 100}.{centimeters % 100 / 10} m" }
