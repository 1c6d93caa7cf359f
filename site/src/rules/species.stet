// The four kinds of tree, from the fastest to the most patient.
import ./canopy { Percent }
import ./sky { Light }

// A plant starves on less light than its `need`. With `appetite` more than that, it grows at half
// its `vigor`, which is in centimeters a year. `openness` is what its crown lets through.
pub table Species | need: Light | appetite: Int | vigor: Int | openness: Percent | lifespan: Int {
  trumpet         | 80          | 110           | 420        | 55                | 34
  quamwood        | 60          | 190           | 230        | 45                | 110
  mahogany        | 35          | 140           | 138        | 25                | 350
  sapodilla       | 12          | 85            | 96         | 12                | 400
}

// Sizes are a grown tree's, in centimeters. The shares say how much of its growth goes to height.
pub data Habit { height: Int, breadth: Int, share_in_sun: Percent, share_in_shade: Percent }

pub table habit(species: Species) -> Habit {
  :trumpet   => Habit { height: 1800, breadth: 900, share_in_sun: 55, share_in_shade: 85 }
  :quamwood  => Habit { height: 3100, breadth: 1500, share_in_sun: 62, share_in_shade: 90 }
  :mahogany  => Habit { height: 3200, breadth: 1600, share_in_sun: 76, share_in_shade: 66 }
  :sapodilla => Habit { height: 2900, breadth: 1800, share_in_sun: 78, share_in_shade: 50 }
}

// More light than this makes no difference to a plant's shape.
const full_sun = 200

// The centimeters that a healthy plant adds in a year with this light.
pub fn Species.growth_in(self, light: Light) -> Int {
  claim 0 <= result <= @vigor
  claim if light <= @need { result == 0 }

  spare = max(0, light - @need)
  @vigor * spare / (spare + @appetite)
}

// Shade makes the fast growers bolt upward, and the patient ones spread out and wait.
pub fn Species.height_share(self, light: Light) -> Percent {
  claim if light == 0 { result == habit(self).share_in_shade }
  claim if light >= 200 { result == habit(self).share_in_sun }

  sun = min(light, full_sun)
  (habit(self).share_in_sun * sun + habit(self).share_in_shade * (full_sun - sun)) / full_sun
}

pub fn Species.is_patient(self) -> Bool { self is :mahogany | :sapodilla }

pub proof fn shade_decides_shape(species: Species, darker: Light, lighter: Light) {
  require darker <= lighter
  claim if species.is_patient() {
    species.height_share(darker) <= species.height_share(lighter)
  } else {
    species.height_share(darker) >= species.height_share(lighter)
  }

  // No species ignores its shade.
  claim species.height_share(0) != species.height_share(1000)
}

pub proof fn more_light_never_earns_less(species: Species, darker: Light, lighter: Light) {
  require darker <= lighter
  claim species.growth_in(darker) <= species.growth_in(lighter)
}

// In shade that's just deep enough to stop a fast grower, a patient species is still growing.
pub proof fn patience_outlasts_speed(fast: Species, patient: Species) {
  require patient.is_patient() and not fast.is_patient()
  claim fast.growth_in(fast.need) == 0 and patient.growth_in(fast.need) > 0
  claim fast.growth_in(full_sun) > patient.growth_in(full_sun)
}
