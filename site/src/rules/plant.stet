// One plant, and what a year does to it.
import json { Json }
import ./canopy { Percent }
import ./sky { Light }
import ./space { Vec, meters }
import ./species { Species, habit }
import ./trouble { troubles }

// A plant can live through this many hungry years in a row.
pub const full_reserve = 3

pub type Reserve = Int where 0 <= it <= full_reserve

// A stem that's this tall is too stout to bend, or to stake.
pub const stout_height = 1000

// A storm snaps a young stem that leans this many degrees.
pub const dangerous_lean = 12
const greatest_lean = 30

pub const stake_lifetime = 8
pub const years_to_settle = 2

// A place on the floor, in centimeters from the middle of the gap.
pub data Spot { east: Int, north: Int }
pub Spot is Json

pub fn Spot.point(self) -> Vec { Vec { east: meters(@east), north: meters(@north) } }

// `width` is in tenths of a millimeter, and `light` is what the plant had that year.
pub data Ring { width: Int, light: Light } where width > 0

pub type Cause = shade | old_age

// `year` is how many years had passed since the giant fell.
pub data Death { year: Int, cause: Cause }

pub type Height = Int where it > 0

// `height` and `breadth`, which is the width of the crown, are in centimeters. `stake_years` and
// `settling_years` count down what's left of a stake, and of settling in after a transplant.
pub data Plant {
  species: Species,
  spot: Spot,
  height: Height,
  breadth: Int,
  years_waited: Int,
  rings: List<Ring>,
  reserve: Reserve = full_reserve,
  vines: Percent = 0,
  lean: Percent = 0,
  stake_years: Int = 0,
  settling_years: Int = 0,
  death: Death? = none,
}

// A year's growth, in centimeters.
pub data Growth { height: Int, breadth: Int }

// The claims go by these four, which share nothing with the code that they check.
pub spec fn is_hungry(plant: Plant, light: Light) -> Bool { light < plant.species.need }
pub spec fn is_worn_out(plant: Plant) -> Bool { plant.rings.size >= plant.species.lifespan }

spec fn starves(plant: Plant, light: Light) -> Bool {
  is_hungry(plant, light) and plant.reserve == 0
}

pub spec fn is_frail(plant: Plant) -> Bool {
  plant.lean >= 12 and plant.stake_years == 0 and plant.height < 1000
}

pub fn Plant.is_alive(self) -> Bool { @death is none }
pub fn Plant.is_stout(self) -> Bool { @height >= stout_height }

pub fn Plant.could_snap(self) -> Bool {
  @lean >= dangerous_lean and @stake_years == 0 and not @is_stout()
}

// In meters.
pub fn Plant.trunk_radius(self) -> F64 { F64(@rings.sum(ring => ring.width)) / 10_000.0 }

// What a year with this light would kill the plant by, if it would.
pub fn Plant.doom(self, light: Light) -> Cause? {
  claim (result == :old_age) == is_worn_out(self)
  claim (result == :shade) == (starves(self, light) and not is_worn_out(self))

  if @rings.size >= @species.lifespan { return :old_age }
  if light < @species.need and @reserve <= 0 { return :shade }
  none
}

// All that the plant has to spend in a year with this light.
pub fn Plant.budget(self, light: Light) -> Int {
  claim 0 <= result <= @species.growth_in(light)

  // A spindly crown has few leaves to catch light with, and a leaning one holds them badly.
  leafiness = (60 + 100 * @breadth / @height).clamp(60, 100)
  earned = percent_of(percent_of(@species.growth_in(light), leafiness), 100 - @lean)
  room = habit(@species).height + habit(@species).breadth - @height - @breadth
  min(if @settling_years > 0 { earned / 2 } else { earned }, max(0, room / 10))
}

// Settling in costs less than half only if the plant is growing as fast as its size allows.
pub proof fn settling_costs_up_to_half(plant: Plant, light: Light) {
  require plant.settling_years > 0

  spec settled = Plant { ..plant, settling_years: 0 }.budget(light)
  spec full_size = habit(plant.species).height + habit(plant.species).breadth
  claim settled / 2 <= plant.budget(light) <= settled
  claim if settled < (full_size - plant.height - plant.breadth) / 10 {
    plant.budget(light) == settled / 2
  }
}

pub fn Plant.growth(self, light: Light) -> Growth {
  claim result.height + result.breadth == @budget(light)
  claim result.height >= 0 and result.breadth >= 0

  // Until it nears its full height, only its species and its shade decide how the budget is split.
  spec wanted = @budget(light) * @species.height_share(light) / 100
  claim if @height + 6 * wanted <= habit(@species).height { result.height == wanted }
  claim result.height <= wanted

  // It never outgrows its kind.
  claim @height + result.height <= max(@height, habit(@species).height)

  budget = @budget(light)
  headroom = max(0, (habit(@species).height - @height) / 6)
  height = min(percent_of(budget, @species.height_share(light)), headroom)
  Growth { height, breadth: budget - height }
}

fn percent_of(amount: Int, percent: Percent) -> Int {
  claim if amount >= 0 { 0 <= result <= amount }

  amount * percent / 100
}

// What one year brings to one plant.
pub data Season { year: Int, light: Light, is_stormy: Bool = false, brings_vine: Bool = false }

// What has to be true of any plant after a season.
pub spec fn follows(before: Plant, after: Plant, season: Season) -> Bool {
  if not before.is_alive() { return after == before }
  if is_worn_out(before) or starves(before, season.light) {
    cause = if is_worn_out(before) { Cause.old_age } else { Cause.shade }
    return after == Plant { ..before, death: Death { year: season.year, cause } }
  }

  // A hungry year costs one year of reserve, and a fed year gives one back, up to three.
  change = if is_hungry(before, season.light) { -1 } else { 1 }
  after.is_alive()
    and after.reserve == min(before.reserve + change, 3)
    and (after.species, after.spot) == (before.species, before.spot)
    and after.years_waited == before.years_waited
    and after.rings.size == before.rings.size + 1
    and after.rings[..before.rings.size] == before.rings
    and after.rings[before.rings.size].light == season.light
}

pub fn Plant.after(self, season: Season) -> Plant {
  claim follows(self, result, season)

  // It gains just its growth. A storm then takes half a frail stem, and a third of its crown.
  spec height = @height + @growth(season.light).height
  spec breadth = @breadth + @growth(season.light).breadth
  claim if result.is_alive() {
    if season.is_stormy and is_frail(self) {
      result.height == height - height / 2
        and result.breadth == breadth - breadth / 3
        and result.lean == 0
    } else {
      result.height == height and result.breadth == breadth
    }
  }

  // A stake and settling in each wear off a year at a time.
  claim if result.is_alive() {
    result.stake_years == max(0, @stake_years - 1)
      and result.settling_years == max(0, @settling_years - 1)
  }

  // A staked stem never loses height, and no young plant dies while it has the light that it needs.
  claim if @stake_years > 0 { result.height >= @height }
  claim if @is_alive() and season.light >= @species.need and @rings.size < @species.lifespan {
    result.is_alive()
  }

  // No plant dies or snaps without a warning in the year that it happens.
  spec warnings = troubles(self, season.light, season.is_stormy)
  claim if @is_alive() and result.death is some(death) {
    warnings.has(if death.cause == :shade { :starving } else { :worn_out })
  }

  claim if result.height < @height { warnings.has(:about_to_snap) }
  claim if result.breadth < @breadth { warnings.has(:about_to_snap) }

  if not @is_alive() { return self }
  if @doom(season.light) is some(cause) {
    return Plant { ..self, death: Death { year: season.year, cause } }
  }

  growth = @growth(season.light)
  ring = Ring { width: 3 + (growth.height + growth.breadth) * 3 / 4, light: season.light }
  grown = Plant {
    ..self,
    height: @height + growth.height,
    breadth: @breadth + growth.breadth,
    rings: @rings + [ring],
    reserve: if season.light < @species.need {
      @reserve - 1
    } else {
      min(@reserve + 1, full_reserve)
    },
    vines: @vines_after(season),
    lean: @lean_after(growth, season),
    stake_years: max(0, @stake_years - 1),
    settling_years: max(0, @settling_years - 1),
  }

  if season.is_stormy and @could_snap() { grown.snapped() } else { grown }
}

// Shade can't kill a well-fed plant in three years, and no plant outlasts four hungry ones.
pub proof fn starving_takes_four_years(plant: Plant, seasons: [Season; 4]) {
  spec third = plant.after(seasons[0]).after(seasons[1]).after(seasons[2])
  claim if plant.is_alive() and plant.reserve == full_reserve { third.death?.cause != :shade }
  claim if (every season in seasons { is_hungry(plant, season.light) }) {
    not third.after(seasons[3]).is_alive()
  }
}

// Help that comes in a plant's last year isn't wasted, however dark the year after it is.
pub proof fn one_fed_year_buys_another(plant: Plant, fed: Season, next: Season) {
  require plant.is_alive() and not is_hungry(plant, fed.light)
  claim plant.after(fed).after(next).death?.cause != :shade
}

// Vines love light too, so they spread on the plants that are doing best, and wither in the shade.
fn Plant.vines_after(self, season: Season) -> Percent {
  if @vines > 0 {
    return (@vines + min(season.light / 20, 9) - 3).clamp(0, 100)
  }

  if season.brings_vine { 20 } else { 0 }
}

// A stem bends when it outruns its crown, or carries vines. Otherwise it slowly straightens.
fn Plant.lean_after(self, growth: Growth, season: Season) -> Percent {
  if @stake_years > 0 { return 0 }
  if @is_stout() { return max(0, @lean - 3) }
  stiffness = if @species.is_patient() { 20 } else { 8 }
  strain = max(0, growth.height - growth.breadth) / stiffness + @vines / 30
  gusts = if season.is_stormy { 4 } else { 0 }
  (@lean + strain + gusts - 1).clamp(0, greatest_lean)
}

pub fn Plant.without_vines(self) -> Plant { Plant { ..self, vines: 0 } }
pub fn Plant.staked(self) -> Plant { Plant { ..self, lean: 0, stake_years: stake_lifetime } }

// The stake stays behind, but the vines come along in the root ball.
pub fn Plant.transplanted_to(self, spot: Spot) -> Plant {
  Plant { ..self, spot, settling_years: years_to_settle, stake_years: 0 }
}

pub fn Plant.cut_back(self) -> Plant {
  // It loses a third of its breadth, rounded down, and nothing else.
  claim if @breadth >= 0 { 0 <= @breadth - 3 * (@breadth - result.breadth) < 3 }
  claim self == Plant { ..result, breadth: @breadth }

  Plant { ..self, breadth: @breadth - @breadth / 3 }
}

fn Plant.snapped(self) -> Plant {
  Plant { ..self, height: @height - @height / 2, breadth: @breadth - @breadth / 3, lean: 0 }
}
