// What a forester should be warned of.
import ./plant { Plant }
import ./sky { Light }

pub type Trouble = worn_out | starving | about_to_snap | leaning | vines

pub fn troubles(plant: Plant, light: Light, is_stormy: Bool) -> List<Trouble> {
  var found = List<Trouble>()
  if not plant.is_alive() { return found }
  if plant.doom(light) == :old_age { found.push(:worn_out) }
  if light < plant.species.need { found.push(:starving) }
  if plant.could_snap() {
    found.push(if is_stormy { :about_to_snap } else { :leaning })
  }

  if plant.vines > 0 { found.push(:vines) }
  found
}
