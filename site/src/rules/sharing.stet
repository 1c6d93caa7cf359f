// How tabs share one save. The browser has no lock on it, so a tab can save over a move that it
// hasn't yet heard of. That can't be prevented, but the tab that made the move can tell.
import format { Flat }
import json { Json }
import ./game { Record, opening_gap }

// For each tab, `moves` has the number of its latest move that went into this race. The race can't
// show that by itself, since a move that was saved over can look like one that was later undone.
pub data Save { race: Flat<Record>, moves: Map<Text, Int> = Map() }

pub Save is Json

// What a page opens on if the save is missing or can't be read.
pub const unplayed = Save { race: Flat(Record { gap: opening_gap }) }

// A move that was `saved` may yet be saved over. `settled` leaves nothing to watch for.
type Fate = settled | saved | dropped

// One page, from its opening until it's closed or reloaded. No other has its name. `seen` is the
// save that it shows.
pub type Tab { name: Text, moves_made: Int, last_move: Fate, pub readonly seen: Save }

pub fn Tab.new(name: Str, save: Save) -> Tab {
  claim not result.was_overtaken() and identical(result.seen, save)

  Tab { name, moves_made: 0, last_move: :settled, seen: save }
}

fn Tab.has_move_in(self, save: Save) -> Bool { save.moves.get(@name) == @moves_made }

// Whether the player's last move in this tab was lost.
pub fn Tab.was_overtaken(self) -> Bool {
  @last_move == :dropped or (@last_move == :saved and not @has_move_in(@seen))
}

// Takes in a save that's been made elsewhere, or none if it's been removed or spoiled.
pub fn Tab.hear(edit self, newest: Save?) {
  claim identical(self, Tab { ..old self, last_move: @last_move, seen: newest else unplayed })

  // A move that's saved over with a different race is always reported, or else is still watched
  // for.
  spec is_counted = (newest else unplayed).moves.get(old @name) == old @moves_made
  claim if newest is some(save) and save.race != old @seen.race and old @last_move == :saved {
    @last_move == :saved and @was_overtaken() == not is_counted
  }

  // A report lasts through every save that lacks the move, and one that has the move brings none.
  spec has_move = old @last_move != :dropped and is_counted
  claim if (old self).was_overtaken() and not has_move { @was_overtaken() }
  claim if has_move { not @was_overtaken() and @last_move == old @last_move }

  // A move isn't lost if another tab made the very same one, or if the whole save is cleared later.
  is_moot = if newest is some(save) {
    save.race == @seen.race and not @has_move_in(save)
  } else {
    true
  }

  if is_moot and not @was_overtaken() { @last_move = :settled }
  @seen = newest else unplayed
}

// The player has made `race` from the one on show, and `newest` is what's saved now. Returns true
// if `seen` is to be saved, or else false, when the move has given way to another tab's race.
pub fn Tab.move_to(edit self, race: Record, newest: Save?) -> Bool {
  spec saved_race = (newest else old @seen).race.value
  claim result == (saved_race == old @seen.race.value or saved_race == race)
  claim @was_overtaken() == not result
  claim if result { @seen.race.value == race } else { some(@seen) == newest }

  // It's counted under a new number, and watched for. The other tabs' counts are passed on.
  claim if result { @last_move == :saved and @moves_made == old @moves_made + 1 }
  claim if result { @seen.moves.get(@name) == @moves_made }
  claim every other: Text {
    other == @name or @seen.moves.get(other) == (newest else old @seen).moves.get(other)
  }

  shown = copy @seen.race.value
  if newest is some(save) { @seen = save }
  if @seen.race.value != shown and @seen.race.value != race {
    @last_move = :dropped
    return false
  }

  @moves_made += 1
  @last_move = :saved
  @seen.race = Flat(race)
  @seen.moves[@name] = @moves_made
  true
}

// Likewise for a year that has run by itself. That's nobody's move, so it gives way in silence, and
// to any move at all.
pub fn Tab.run_on_to(edit self, race: Record, newest: Save?) -> Bool {
  claim result == (newest is none or newest == old @seen)
  claim if result {
    identical(self, Tab { ..old self, seen: Save { ..old @seen, race: Flat(race) } })
  } else {
    some(@seen) == newest
  }

  if newest is some(save) and save != @seen {
    @hear(newest)
    return false
  }

  @seen.race = Flat(race)
  true
}
