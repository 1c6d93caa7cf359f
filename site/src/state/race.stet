// The race that's being run, the player's moves in it, and the leaf that's being looked up from.
import ../rules/chore { Chore, PlantId, Work }
import ../rules/game { Game, GapNumber }
import ../rules/shape { Leaf }
import ../rules/trouble { Trouble }
import ./replay
import ./saving { shared_save }
import ./years

live save = shared_save(on.hear: give_way())

pub var game = Game.restore(@save.record)
pub var chosen: PlantId = 2
pub var leaf = Leaf.top

pub live was_overtaken = @save.was_overtaken
pub live stand = @game.stand_in(replay.year else @game.now.year)
pub live plant = @stand.plants[@chosen]
pub live sky = @stand.sky_over(@chosen, @leaf)
pub live lights = List.filled_by(@stand.plants.size, id => @stand.light_of(id))
pub live light = @lights[@chosen]
pub live is_storm_due = @stand.weather().is_stormy and not @stand.is_over()
pub live troubles = troubles_of(@chosen)
pub live outlook = @stand.outlook_of(@chosen)
pub live leader = @stand.leader()
pub live journal = @game.journal()

// Nothing more can befall a plant once the race is over.
pub fn troubles_of(id: PlantId) -> List<Trouble> {
  if @stand.is_over() { return [] }
  trouble.troubles(@stand.plants[id], @lights[id], @is_storm_due)
}

pub fn look_from(id: PlantId, new_leaf: Leaf = :top) {
  @chosen = id
  @leaf = new_leaf
}

pub fn start(gap: GapNumber) {
  years.stop()
  replay.end()
  @game = Game(gap)
  save_or_give_way()
}

pub fn tend(work: Work) {
  years.stop()
  @game.tend(Chore { plant: @chosen, work })
  save_or_give_way()
}

pub fn take_back_chore() {
  @game.take_back_chore()
  save_or_give_way()
}

// Unlike `tend`, this lets running years run on.
pub fn set_kept_clear(is_ticked: Bool) {
  vines = @plant.vines
  if is_ticked { @game.tick(@chosen) } else { @game.untick(@chosen) }

  // A clearing answers a stop, as any chore does.
  if @plant.vines != vines { years.forget_why_stopped() }
  save_or_give_way()
}

pub fn next_year() {
  years.stop()
  _ = pass_year(is_move: true)
}

// Returns whether the new year stood.
pub fn pass_year(is_move: Bool) -> Bool {
  @game.pass_year()
  has_stood = save_or_give_way(is_move)
  if @game.now.is_over() and @game.now.leader() is some(winner) { look_from(winner) }
  has_stood
}

// Returns whether the race on show stood.
fn save_or_give_way(is_move: Bool = true) -> ignorable Bool {
  has_stood = @save.try_save(@game.record(), is_move)
  if not has_stood { give_way() }
  has_stood
}

// Drops the race on show for the one that another tab has saved.
fn give_way() {
  years.stop_and_lock_button()
  replay.end()
  @game.catch_up(@save.record)
}
