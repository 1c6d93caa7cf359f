// What a forester should be warned of.
import ./plant { Plant, Season, is_frail, is_hungry, is_worn_out }
import ./sky { Light }

pub type Trouble = worn_out | starving | about_to_snap | leaning | vines

spec fn is_real(trouble: Trouble, plant: Plant, light: Light, is_stormy: Bool) -> Bool {
  dies_first = is_worn_out(plant) or (is_hungry(plant, light) and plant.reserve == 0)
  plant.is_alive() and match trouble {
    :worn_out => is_worn_out(plant)
    :starving => is_hungry(plant, light) and not is_worn_out(plant)
    :about_to_snap => is_frail(plant) and is_stormy and not dies_first
    :leaning => is_frail(plant) and (dies_first or not is_stormy)
    :vines => plant.vines > 0
  }
}

pub fn troubles(plant: Plant, light: Light, is_stormy: Bool) -> List<Trouble> {
  // There's a warning for each real trouble, and no false alarm.
  claim every trouble: Trouble {
    result.has(trouble) == is_real(trouble, plant, light, is_stormy)
  }

  var found = List<Trouble>()
  if not plant.is_alive() { return found }
  doom = plant.doom(light)
  if doom == :old_age {
    found.push(:worn_out)
  } else if light < plant.species.need {
    found.push(:starving)
  }

  // A dying plant won't meet the storm, though it could if a chore saved it.
  if plant.could_snap() {
    found.push(if is_stormy and doom is none { :about_to_snap } else { :leaning })
  }

  if plant.vines > 0 { found.push(:vines) }
  found
}

// If nothing is done, the year brings just what each warning foretold.
pub proof fn warnings_come_true(plant: Plant, season: Season) {
  spec warnings = troubles(plant, season.light, season.is_stormy)
  spec after = plant.after(season)
  claim if warnings.has(:worn_out) { after.death?.cause == :old_age }
  claim if warnings.has(:starving) {
    if plant.reserve == 0 {
      after.death?.cause == :shade
    } else {
      after.reserve == plant.reserve - 1
    }
  }

  spec unbroken = plant.height + plant.growth(season.light).height
  claim if warnings.has(:about_to_snap) {
    after.is_alive() and after.height == unbroken - unbroken / 2
  }
}
