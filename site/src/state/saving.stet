// The save that's kept in the browser, and this tab's share in it. rules/sharing.stet decides whose
// race is saved, and nothing here touches the race on show.
import page
import storage
import ../rules/game { Record }
import ../rules/sharing { Save, Tab, unplayed }

// `on.hear` runs when this tab has heard of a save that was made elsewhere.
pub helper shared_save(on.hear) {
  live slot = peekable_slot(on.outside_change: hear())
  var this_tab = Tab(page.uuid(), @slot.found else unplayed)

  // The race that this tab should show.
  pub live record = @this_tab.seen.race.value

  // Whether the last move here was lost, because another tab changed the race without it.
  pub live was_overtaken = @this_tab.was_overtaken()

  fn hear() {
    @this_tab.hear(@slot.found)
    on.hear()
  }

  // Returns false if another tab has saved first, and then `record` is that tab's race. Every
  // change is a move of the player's, except a year that runs by itself.
  pub fn try_save(race: Record, is_move: Bool) -> Bool {
    newest = @slot.peek()
    has_stood = if is_move {
      @this_tab.move_to(race, newest)
    } else {
      @this_tab.run_on_to(race, newest)
    }

    if has_stood { @slot.set(@this_tab.seen) }
    has_stood
  }
}

// A plain slot runs `on.outside_change` even for a change that it finds by being read again. This
// one can be read without that, so that a tab can look before it saves.
helper peekable_slot(on.outside_change) {
  var is_peeking = false

  live slot =
    storage.slot("race", unplayed, on.outside_change: if not @is_peeking { on.outside_change() })

  // This is none if the save is missing or can't be read.
  pub live found = @slot.found

  // What's saved now, which this tab may not have heard of.
  pub fn peek() -> Save? {
    @is_peeking = true
    @slot.read_again()
    @is_peeking = false
    @found
  }

  pub fn set(save: Save) { @slot.set(save) }
}
