// The whole gap in one year: twelve plants, their neighbors, and the skies that they make.
import ./canopy { Canopy, Cover, Crown, Percent, forest_openness, roof_height }
import ./chore {
  Chore, PlantId, Refusal, Rival, Work, WorkKind, does_only_its_job, is_possible, kind_of,
  plant_refusal, spot_refusal,
}
import ./cut { Cut, are_sparing, crown_refusal, cuts_in, cuts_left, may_cut }
import ./dome
import ./founding { seedling_count }
import ./neighbor { Neighbor, are_touching, only_creeps_inward }
import ./outlook { Outlook, comes_true, foretell }
import ./plant { Plant, Season, Spot, follows }
import ./shape { Leaf, Shape, shape_of }
import ./sky { Light, Sky }
import ./space { meters }
import ./trouble { troubles }
import ./vines
import ./weather { Weather }

pub const last_year = 80

pub type Year = Int where 0 <= it <= last_year

// `cuts` has all that the race has had so far, with the latest last.
pub type Stand {
  pub readonly seed: Int,
  pub readonly year: Year,
  pub readonly plants: List<Plant>,
  pub readonly neighbors: List<Neighbor>,
  pub readonly chore_done: Chore? = none,
  pub readonly cuts: List<Cut> = [],
}
  claim @plants.size == seedling_count
  claim are_sparing(@cuts)

  // A trunk has one ring for each year that it waited, and one for each year that it has lived
  // since.
  claim every plant in @plants {
    plant.rings.size == plant.years_waited + (plant.death?.year else @year)
  }

pub fn Stand.new(seed: Int) -> Stand {
  Stand { seed, year: 0, plants: founding.seedlings(seed), neighbors: founding.neighbors(seed) }
}

pub fn Stand.is_over(self) -> Bool { @year == last_year }
pub fn Stand.weather(self) -> Weather { weather.forecast(@seed, @year) }

spec fn has_crown(crowns: [Crown], owner: Cover) -> Bool {
  any it in crowns { it.owner == owner }
}

// Every crown that has leaves, apart from the one of the plant `except`.
pub fn Stand.crowns(self, except: PlantId? = none) -> List<Crown> {
  claim every index in 0..@neighbors.size { has_crown(result, :neighbor(index)) }
  claim every id, plant in @plants {
    has_crown(result, :plant(id)) == (plant.is_alive() and except != id)
  }

  var crowns = List<Crown>()
  for index, neighbor in @neighbors {
    crowns.push(crown(:neighbor(index), neighbor.shape(), forest_openness))
  }

  for id, plant in @plants {
    invariant every other, it in @plants {
      has_crown(crowns, :plant(other)) == (other < id and it.is_alive() and except != other)
    }

    if not plant.is_alive() or except == id { continue }
    crowns.push(crown(:plant(id), shape_of(plant), plant.species.openness))
  }

  crowns
}

fn crown(owner: Cover, shape: Shape, openness: Percent) -> Crown {
  Crown {
    owner,
    center: shape.center,
    radius: shape.radius,
    half_depth: shape.half_depth,
    openness,
  }
}

// What you see when you look up from a leaf. A plant holds its leaves out of each other's way.
pub fn Stand.sky_over(self, id: PlantId, leaf: Leaf) -> Sky {
  // It's seen from that leaf, through the plant's own vines, and under every crown but its own.
  spec canopy = Canopy.over(shape_of(@plants[id]).leaf_point(leaf), @crowns(except: id))
  claim every index, patch in result.patches {
    if @plants[id].vines >= vines.covering_loads[index] {
      patch.cover is :vine
    } else {
      patch == canopy.look(dome.directions[index])
    }
  }

  plant = @plants[id]
  Sky.under(Canopy.over(shape_of(plant).leaf_point(leaf), @crowns(except: id)), plant.vines)
}

pub fn Stand.light_of(self, id: PlantId) -> Light {
  Leaf.all.sum(leaf => @sky_over(id, leaf).light()) / Leaf.all.size
}

// There's time for exactly one chore in each of the eighty years.
pub spec fn allows(stand: Stand, chore: Chore) -> Bool {
  stand.year < 80
    and stand.chore_done is none
    and is_possible(chore, stand.plants)
    and if chore.work is :cut_back(rival) { may_cut(stand, chore.plant, rival) } else { true }
}

// Why no work of this kind can be done for a plant, whichever spot or crown is picked.
pub fn Stand.refusal_of_any(self, kind: WorkKind, id: PlantId) -> Refusal? {
  // It never stands in the way of a chore that's allowed.
  claim every work: Work {
    if kind_of(work) == kind and allows(self, Chore { plant: id, work }) { result is none }
  }

  if @is_over() { return :race_over }
  if @chore_done is not none { return :already_tended }
  if plant_refusal(kind, @plants[id]) is some(refusal) { return refusal }
  if kind == :cut_back and cuts_left(self) == 0 { :no_cuts_left } else { none }
}

pub fn Stand.refusal(self, chore: Chore) -> Refusal? {
  claim (result is none) == allows(self, chore)

  if @refusal_of_any(kind_of(chore.work), chore.plant) is some(refusal) { return refusal }
  match chore.work {
    :clear_vines | :stake => none
    :transplant(spot) => spot_refusal(spot, @plants)
    :cut_back(rival) => crown_refusal(self, chore.plant, rival)
  }
}

pub fn Stand.tended(self, chore: Chore) -> Stand fails Refusal {
  claim succeeds == allows(self, chore)
  claim if succeeds { result.chore_done == chore and result.year == @year }
  claim if succeeds {
    does_only_its_job(chore.work, @plants[chore.plant], result.plants[chore.plant])
  }

  claim if succeeds {
    result.seed == @seed and result.neighbors.size == @neighbors.size
  }

  claim if succeeds {
    every index, before in @neighbors {
      is_cut = chore.work == :cut_back(:neighbor(index))
      identical(result.neighbors[index], if is_cut { before.cut_back() } else { before })
    }
  }

  // A chore touches one plant, and never makes it bigger, older or alive again.
  claim if succeeds {
    every id, before in @plants {
      after = result.plants[id]
      if chore.work == :cut_back(:plant(id)) {
        after == before.cut_back()
      } else {
        (id == chore.plant or after == before) and after.breadth == before.breadth
      }
    }
  }

  claim if succeeds {
    every id, before in @plants {
      after = result.plants[id]
      after.rings == before.rings and (after.height, after.death) == (before.height, before.death)
    }
  }

  // Every cut is counted. It leaves its plant better lit, and costs no crown in the roof its
  // breadth.
  claim if succeeds { result.cuts == @cuts + cuts_in(result) }
  claim if succeeds and chore.work is :cut_back(_) {
    result.light_of(chore.plant) > @light_of(chore.plant)
  }

  claim if succeeds {
    every id, before in @plants {
      if is_in_roof(before) { result.plants[id].breadth == before.breadth }
    }
  }

  if @refusal(chore) is some(refusal) { fail refusal }
  var cuts = copy @cuts
  if chore.work is :cut_back(rival) { cuts.push(Cut { year: @year, rival }) }
  Stand { ..@after_work(chore), chore_done: chore, cuts }
}

// The trees as a chore would leave them. This neither asks whether it's allowed nor records it, so
// it stays private.
fn Stand.after_work(self, chore: Chore) -> Stand {
  var plants = copy @plants, neighbors = copy @neighbors
  id = chore.plant
  match chore.work {
    :clear_vines => plants[id] = @plants[id].without_vines()
    :stake => plants[id] = @plants[id].staked()
    :transplant(spot) => plants[id] = @plants[id].transplanted_to(spot)
    :cut_back(:plant(other)) => plants[other] = @plants[other].cut_back()
    :cut_back(:neighbor(index)) => neighbors[index] = @neighbors[index].cut_back()
  }

  Stand { ..copy self, plants, neighbors }
}

fn Stand.season_of(self, id: PlantId) -> Season {
  // It has the storm that the page forecast, and a vine only if that's meant for this plant.
  claim result.year == @year and result.is_stormy == @weather().is_stormy
  claim result.brings_vine == (@weather().vine_target == id)

  Season {
    year: @year,
    light: if @plants[id].is_alive() { @light_of(id) } else { 0 },
    is_stormy: @weather().is_stormy,
    brings_vine: @weather().vine_target == id,
  }
}

// All the skies are read before anything grows, so no plant gains by its place in the list.
pub fn Stand.next_year(self) -> Stand {
  require not @is_over()
  claim result.year == @year + 1 and result.seed == @seed and result.chore_done is none
  claim result.cuts == @cuts
  claim every id in 0..seedling_count { follows(@plants[id], result.plants[id], @season_of(id)) }
  claim every id in 0..seedling_count { result.plants[id] == @plants[id].after(@season_of(id)) }

  // The light that a plant grew on is the average of the five skies that it shows.
  claim every id, plant in result.plants {
    if plant.is_alive() {
      plant.rings.last()?.light == Leaf.all.sum(leaf => @sky_over(id, leaf).light()) / 5
    }
  }

  // No living plant dies or shrinks without a warning, from the light and the forecast on show.
  claim every id in 0..seedling_count {
    (before, after) = (@plants[id], result.plants[id])
    if before.is_alive() and (not after.is_alive() or after.height < before.height) {
      warnings = troubles(before, @light_of(id), @weather().is_stormy)
      warnings.has(:worn_out) or warnings.has(:starving) or warnings.has(:about_to_snap)
    }
  }

  // No neighbor comes or goes. Each advances by its pace, unless that would take it past the middle
  // or it touches a living crown.
  claim result.neighbors.size == @neighbors.size
  claim every index, before in @neighbors { only_creeps_inward(before, result.neighbors[index]) }
  claim every index, before in @neighbors {
    is_held = before.edge < before.pace or any plant in result.plants {
      plant.is_alive() and are_touching(before.shape(), shape_of(plant))
    }

    result.neighbors[index].edge == if is_held { before.edge } else { before.edge - before.pace }
  }

  plants = List.filled_by(seedling_count, id => @plants[id].after(@season_of(id)))
  young_crowns = plants.filter(plant => plant.is_alive()).map(shape_of)
  neighbors = @neighbors.map(neighbor => neighbor.after_year(young_crowns))
  Stand { seed: @seed, year: @year + 1, plants, neighbors, cuts: copy @cuts }
}

// What this year will bring a plant, if nothing more is done.
pub fn Stand.outlook_of(self, id: PlantId) -> Outlook? {
  claim (result is none) == (@year == 80 or @plants[id].death is not none)
  claim if result is some(foretold) {
    if @next_year() returns next { comes_true(foretold, @plants[id], next.plants[id]) }
  }

  if @is_over() or not @plants[id].is_alive() { return none }
  foretell(@plants[id], @season_of(id))
}

pub fn is_in_roof(plant: Plant) -> Bool {
  claim result == (plant.death is none and plant.height >= 2400)

  plant.is_alive() and meters(plant.height) >= roof_height
}

// The broadest crown that has reached the roof, which wins if the race ends now. A tie goes to the
// earlier plant.
pub fn Stand.leader(self) -> PlantId? {
  claim (result is none) == not @plants.any(is_in_roof)
  claim if result is some(leader) {
    is_in_roof(@plants[leader]) and every other in @plants {
      not is_in_roof(other) or other.breadth <= @plants[leader].breadth
    }
  }

  claim if result is some(leader) {
    every earlier in @plants[..leader] {
      not is_in_roof(earlier) or earlier.breadth < @plants[leader].breadth
    }
  }

  var best: PlantId? = none
  for id, plant in @plants {
    if not is_in_roof(plant) { continue }
    if best is some(ahead) and @plants[ahead].breadth >= plant.breadth { continue }
    best = id
  }

  best
}

// The light that a plant would have at another spot, even one that it may not go to.
pub fn Stand.light_at(self, id: PlantId, spot: Spot) -> Light {
  spec chore = Chore { plant: id, work: :transplant(spot) }
  claim if @tended(chore) returns after { result == after.light_of(id) }

  @after_work(Chore { plant: id, work: :transplant(spot) }).light_of(id)
}

// The light that a plant would have if a crown were cut, even one that may not be.
pub fn Stand.light_after_cut(self, id: PlantId, rival: Rival) -> Light {
  @after_work(Chore { plant: id, work: :cut_back(rival) }).light_of(id)
}
