// One race, with every year of it kept for the replay.
import json { Json }
import ./chore { Chore, PlantId, Refusal }
import ./cut { cuts_in }
import ./founding { seedling_count }
import ./news { News }
import ./stand { Stand, Year, allows }

// A gap's number is also the seed that it grows from.
pub type GapNumber = Int where 1 <= it <= 9999, "Choose a number from 1 to 9999."

// Everyone's first gap is one where no long-lived seedling is a lost cause.
pub const opening_gap: GapNumber = 2

// All that has to be saved, since the rest follows from it. A clearing that was done for the player
// is among the chores like any other, so the ticks have no say in how a race regrows.
pub data Record {
  gap: GapNumber,
  past_chores: List<Chore?> = [],
  chore: Chore? = none,
  ticked: Set<PlantId> = Set(),
}

pub Record is Json

// `past` has each finished year as it stood after its chore, and `before_chore` is this year as it
// began. `chronicle` is the journal up to this year's chore. `ticked` has the plants to keep clear.
pub type Game {
  pub readonly gap: GapNumber,
  past: List<Frozen<Stand>>,
  before_chore: Stand,
  pub readonly now: Stand,
  chronicle: List<News>,
  pub readonly ticked: Set<PlantId>,
}
  claim @past.size == @now.year and @before_chore.year == @now.year
  claim every year, stand in @past { stand.year == year }
  claim @now.seed == @gap and @before_chore.seed == @gap

  // However often chores are done and taken back, this year shows the work of one at most.
  claim @before_chore.chore_done is none
  claim if @now.chore_done is some(chore) {
    identical(@now, @before_chore.tended(chore))
  } else {
    identical(@now, @before_chore)
  }

  // The cuts that count toward the limits are just those that the replay and the save have.
  claim @before_chore.cuts == @past.flat_map(stand => cuts_in(stand))
  claim @now.cuts == @before_chore.cuts + cuts_in(@now)

  claim is_journal(@chronicle, @past, @before_chore)

pub fn Game.new(gap: GapNumber) -> Game {
  claim result.ticked.is_empty()

  Game { gap, past: [], before_chore: Stand(gap), now: Stand(gap), chronicle: [], ticked: Set() }
}

pub fn Game.tend(edit self, chore: Chore) fails Refusal {
  claim succeeds == allows(old @now, chore)
  claim if fails { identical(self, old self) } else { @now.chore_done == chore }
  claim identical(self, Game { ..old self, now: @now })

  // It only adds its own line to the journal, at the end.
  claim if succeeds { @journal() == (old self).journal() + chore_lines(@now) }

  @now = @now.tended(chore)
}

pub fn Game.take_back_chore(edit self) {
  claim identical(self, Game { ..old self, now: old @before_chore })

  // It only removes the chore's line from the journal.
  claim (old self).journal() == @journal() + chore_lines(old @now)

  @now = @before_chore
}

// Only this plant is cleared, so a clearing of another that was taken back isn't done again.
pub fn Game.tick(edit self, id: PlantId) {
  claim every other: PlantId {
    @ticked.has(other) == (other == id or (old @ticked).has(other))
  }

  claim identical(self, Game { ..old self, now: @now, ticked: @ticked })
  claim if allows(old @now, clearing(id)) {
    @now.chore_done == clearing(id) and @now.plants[id].vines == 0
  } else {
    identical(@now, old @now)
  }

  // No other plant loses a vine by it.
  claim every other, plant in old @now.plants { other == id or @now.plants[other] == plant }

  @ticked.add(id)
  if @can_clear(id) { @clear(id) }
}

pub fn Game.untick(edit self, id: PlantId) {
  claim every other: PlantId {
    @ticked.has(other) == (other != id and (old @ticked).has(other))
  }

  claim identical(self, Game { ..old self, ticked: @ticked })

  @ticked.swap_remove(id)
}

// A tick only counts, and shows, while its plant can still be tended.
pub fn Game.is_kept_clear(self, id: PlantId) -> Bool {
  @ticked.has(id) and @now.plants[id].is_alive() and not @now.is_over()
}

// A clearing that's done for the player is the year's one chore, and is refused like any other.
fn Game.can_clear(self, id: PlantId) -> Bool {
  @now.refusal(Chore { plant: id, work: :clear_vines }) is none
}

fn Game.clear(edit self, id: PlantId) {
  proved require allows(@now, clearing(id))
  claim identical(self, Game { ..old self, now: @now }) and @now.chore_done == clearing(id)

  @tend(Chore { plant: id, work: :clear_vines }) catch _ { panic("the clearing was allowed") }
}

fn Game.first_to_clear(self) -> PlantId? {
  for id in 0..seedling_count {
    if @ticked.has(id) and @can_clear(id) { return id }
  }

  none
}

// If the new year finds vines on several ticked plants, its chore goes to the first in the roster.
pub fn Game.pass_year(edit self) {
  claim @now.year == min(old @now.year + 1, 80) and identical(@ticked, old @ticked)
  claim if old @now.year < 80 { identical(@before_chore, (old @now).next_year()) }
  claim if old @now.year == 80 { identical(@now, old @now) }

  // The replay is a record of what happened, and no later year rewrites it.
  claim every year in 0..=old @now.year { identical(@stand_in(year), (old self).stand_in(year)) }

  claim if old @now.year < 80 { has_cleared_first(@now, @before_chore, @ticked) }

  // A plant that isn't ticked is left as it grew, and so is a whole race that has no ticks.
  claim if old @now.year < 80 {
    every id: PlantId {
      @ticked.has(id) or @now.plants[id] == @before_chore.plants[id]
    }
  }

  claim if old @now.year < 80 and @ticked.is_empty() { identical(@now, (old @now).next_year()) }

  if @now.is_over() { return }
  @grow_year()
  if @first_to_clear() is some(id) { @clear(id) }
}

spec fn clearing(plant: PlantId) -> Chore { Chore { plant, work: :clear_vines } }

spec fn is_due(id: PlantId, stand: Stand, ticked: Set<PlantId>) -> Bool {
  ticked.has(id) and stand.year < 80 and stand.plants[id].is_alive() and stand.plants[id].vines > 0
}

// The chore went to the first plant that was due a clearing, if one was.
spec fn has_cleared_first(now: Stand, before_chore: Stand, ticked: Set<PlantId>) -> Bool {
  if now.chore_done is some(chore) {
    chore.work == :clear_vines
      and is_due(chore.plant, before_chore, ticked)
      and every id: PlantId { id >= chore.plant or not is_due(id, before_chore, ticked) }
  } else {
    every id: PlantId { not is_due(id, before_chore, ticked) }
  }
}

// Brings the next year, with its chore still to do.
fn Game.grow_year(edit self) {
  claim @now.year == min(old @now.year + 1, 80)
  claim if old @now.year < 80 { identical(@now, (old @now).next_year()) }
  claim identical(@ticked, old @ticked)
  claim every year in 0..=old @now.year { identical(@stand_in(year), (old self).stand_in(year)) }

  if @now.is_over() { return }
  next = @now.next_year()

  // The news is written down as the year arrives, since a chore can wipe out the signs of it.
  @chronicle = @journal() + news.between(@now, next)
  @past.push(Frozen.of(@now))
  prove @chronicle.all_distinct(it => it)
  prove tells_of_chores(@chronicle, @past, next)
  prove tells_of_years(@chronicle, @past)
  @before_chore = next
  @now = next
}

// A year that hasn't come yet gives the present one.
pub fn Game.stand_in(self, year: Year) -> Stand {
  claim result.year == min(year, @now.year)

  if year < @past.size { @past[year].value } else { @now }
}

pub fn Game.record(self) -> Record {
  past_chores = @past.map(stand => stand.chore_done)
  Record { gap: @gap, past_chores, chore: @now.chore_done, ticked: @ticked }
}

pub fn Game.restore(record: Record) -> Game {
  var game = Game(record.gap)
  game.catch_up(record)
  game
}

// Makes this the recorded game, without growing again the years that it has already. A record that
// was edited by hand is followed only as far as it keeps the rules.
pub fn Game.catch_up(edit self, record: Record) {
  claim identical(@ticked, record.ticked)

  // Whatever is ticked, each finished year has the chore that was saved, and no chore is added.
  claim @past.size <= record.past_chores.size
  claim every year, stand in @past { stand.chore_done == record.past_chores[year] }

  // It goes to the record's end, unless it stops short at a chore that isn't allowed.
  claim if saved_chore(record, @now.year) is some(chore) and not allows(@before_chore, chore) {
    @now.chore_done is none
  } else {
    @now.chore_done == saved_chore(record, @now.year)
      and @now.year == min(record.past_chores.size, 80)
  }

  shared_years = record.past_chores[..min(@past.size, record.past_chores.size)]
  if record.gap != @gap or shared_years != @record().past_chores { self = Game(record.gap) }
  @ticked = record.ticked
  @take_back_chore()
  chores = record.past_chores + [record.chore]
  for year in @now.year..chores.size {
    invariant @now.year == min(min(year, record.past_chores.size), 80)
    invariant @now.chore_done == if year < chores.size or year > 80 { none } else { record.chore }

    if chores[year] is some(chore) {
      @tend(chore) catch _ { return }
    }

    if year < record.past_chores.size { @grow_year() }
  }
}

spec fn saved_chore(record: Record, year: Year) -> Chore? {
  if year < record.past_chores.size { record.past_chores[year] } else { record.chore }
}

// The line for a year's chore, if one was done.
spec fn chore_lines(stand: Stand) -> [News] {
  chore = stand.chore_done else return []
  [News { year: stand.year, plant: chore.plant, event: :tended(chore.work) }]
}

// A journal has every chore and all that each passing year brought, once, and nothing else.
spec fn is_journal(lines: [News], past: [Frozen<Stand>], now: Stand) -> Bool {
  lines.all_distinct(it => it) and tells_of_chores(lines, past, now) and tells_of_years(lines, past)
}

spec fn tells_of_chores(lines: [News], past: [Frozen<Stand>], now: Stand) -> Bool {
  every line: News {
    stand = if 0 <= line.year < past.size { past[line.year].value } else { now }
    if line.event is :tended(_) { lines.has(line) == chore_lines(stand).has(line) }
  }
}

// What a year brought is judged by growing it again, so the chore that came afterward has no say.
spec fn tells_of_years(lines: [News], past: [Frozen<Stand>]) -> Bool {
  every line: News {
    if line.event is :tended(_) {
      true
    } else if 1 <= line.year <= past.size {
      earlier = past[line.year - 1].value
      if earlier.next_year() returns later { lines.has(line) == news.is_true(line, earlier, later) }
    } else {
      not lines.has(line)
    }
  }
}

// Everything that has happened, in order.
pub fn Game.journal(self) -> List<News> {
  claim is_journal(result, @past, @now)

  chore = @now.chore_done else return @chronicle
  @chronicle + [News { year: @now.year, plant: chore.plant, event: :tended(chore.work) }]
}

pub type Measure = height | breadth

// A plant's size in each year that it was alive, up to and including `last`.
pub fn Game.sizes_of(self, id: PlantId, measure: Measure, last: Year) -> List<Int> {
  var sizes = List<Int>()
  for year in 0..=last {
    plant = if year < @past.size { @past[year].plants[id] } else { @now.plants[id] }
    if plant.is_alive() {
      sizes.push(if measure == :height { plant.height } else { plant.breadth })
    }
  }

  sizes
}
