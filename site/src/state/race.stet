// The race that's being run, and the leaf that's being looked up from.
import ../rules/chore { Chore, PlantId, Work }
import ../rules/game { Game, GapNumber }
import ../rules/shape { Leaf }
import ../rules/stand { Year, last_year }
import ../rules/trouble { Trouble }
import ./saving { shared_save }

const running_year = 450ms
const time_to_rest = 1s
const replayed_year = 280ms
const time_to_lie_down = 1800ms

live save = shared_save(on.hear: give_way())

pub var game = Game.restore(@save.record)
pub var chosen: PlantId = 2
pub var leaf = Leaf.top

// The plant for whose sake the years last stopped running.
pub var stopped_for: PlantId? = none

pub live was_overtaken = @save.was_overtaken

// This is none except while a finished race is being watched again.
pub var replay_year: Year? = none

pub live stand = @game.stand_in(@replay_year else @game.now.year)
pub live plant = @stand.plants[@chosen]
pub live sky = @stand.sky_over(@chosen, @leaf)
pub live lights = List.filled_by(@stand.plants.size, id => @stand.light_of(id))
pub live light = @lights[@chosen]
pub live is_storm_due = @stand.weather().is_stormy and not @stand.is_over()
pub live troubles = troubles_of(@chosen)
pub live outlook = @stand.outlook_of(@chosen)
live will_starve = @outlook is some(:dies(:shade))
pub live leader = @stand.closer()
pub live journal = @game.journal()

// Nothing more can befall a plant once the race is over.
pub fn troubles_of(id: PlantId) -> List<Trouble> {
  if @stand.is_over() { return [] }
  trouble.troubles(@stand.plants[id], @lights[id], @is_storm_due)
}

pub fn look_from(id: PlantId, new_leaf: Leaf = :top) {
  @chosen = id
  @leaf = new_leaf
}

pub fn start(gap: GapNumber) {
  pause()
  end_replay()
  @game = Game(gap)
  save_or_give_way()
}

// Drops the race on show for the one that another tab has saved.
fn give_way() {
  pause_and_rest()
  end_replay()
  @game.catch_up(@save.record)
}

// Returns whether the race on show stood.
fn save_or_give_way(is_move: Bool = true) -> ignorable Bool {
  has_stood = @save.try_save(@game.record(), is_move)
  if not has_stood { give_way() }
  has_stood
}

pub fn tend(work: Work) {
  pause()
  @game.tend(Chore { plant: @chosen, work })
  save_or_give_way()
}

pub fn take_back_chore() {
  @game.take_back_chore()
  save_or_give_way()
}

// Unlike `tend`, this lets running years run on.
pub fn set_kept_clear(is_ticked: Bool) {
  vines = @plant.vines
  if is_ticked { @game.tick(@chosen) } else { @game.untick(@chosen) }

  // A clearing answers the notice that the years have stopped, as any chore does.
  if @plant.vines != vines { @stopped_for = none }
  save_or_give_way()
}

pub fn pause() {
  run_years.stop()
  @stopped_for = none
}

// For a stop that a click may be chasing. Any other control stops the years by `pause` alone.
pub fn pause_and_rest() {
  if run_years.running { rest() }
  pause()
}

// A late click on Pause can't be told from a wish to go on, so the years won't run during this.
pub action rest() {
  restart if running

  await sleep(time_to_rest)
}

pub fn next_year() {
  pause()
  _ = pass_year(is_move: true)
}

fn pass_year(is_move: Bool) -> Bool {
  @game.pass_year()
  has_stood = save_or_give_way(is_move)
  if @game.now.is_over() and @game.now.closer() is some(winner) { look_from(winner) }
  has_stood
}

// Passes one year after another, until the chosen plant dies, has a new trouble or is about to
// starve. The first year always passes, so that the player can go on from a stop.
pub action run_years() {
  skip if running

  if rest.running { return }
  @stopped_for = none
  var is_first_year = true
  loop {
    (known, was_alive) = (copy @troubles, @plant.is_alive())
    if not pass_year(is_move: is_first_year) or @game.now.is_over() { return }
    is_first_year = false
    if @plant.is_alive() != was_alive or @troubles.any(it => not known.has(it)) { break }
    if @will_starve { break }
    await sleep(running_year)

    // Another plant may have been chosen meanwhile.
    if @will_starve { break }
  }

  @stopped_for = @chosen
  rest()
}

// Plays on from the year that's showing, or from the start if that's the last.
pub action play_replay() {
  skip if running

  var year = @replay_year else last_year
  if year == last_year {
    year = 0
    @replay_year = 0
    await sleep(time_to_lie_down)
  }

  while year < last_year {
    await sleep(replayed_year)
    year += 1
    @replay_year = year
  }
}

pub fn hold_replay_at(year: Year) {
  play_replay.stop()
  @replay_year = year
}

pub fn end_replay() {
  play_replay.stop()
  @replay_year = none
}
