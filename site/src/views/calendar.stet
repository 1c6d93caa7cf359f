// The year, and the buttons that pass it.
import icons { Icon }
import ../rules/stand { last_year }
import ../state/race
import ./replay { ReplayButton }

pub view Calendar() {
  <p class="year">"Year " <b>{race.stand.year}</b> " of {last_year}"</p>
  if not race.game.now.is_over() {
    <RunButton/>
    <button class="primary" on.click={race.next_year()}>"Next year"</button>
  } else {
    <ReplayButton/>
  }
}

// The years can stop while this is held down, so a press goes by what it said when the press began.
view RunButton() {
  live is_running = race.run_years.running

  // Whether the press that's under way has done all that it may, so that its click is ignored.
  var is_pointer_spent = false
  var is_key_spent = false

  // Returns whether that spent the press.
  fn begin_press() -> Bool {
    if @is_running { race.pause_and_rest() }
    race.rest.running
  }

  // A screen reader may click with no press before it.
  fn click(is_by_pointer: Bool) {
    is_spent = if is_by_pointer { @is_pointer_spent } else { @is_key_spent }
    if is_by_pointer { @is_pointer_spent = false } else { @is_key_spent = false }
    if is_spent { return }
    if @is_running { race.pause_and_rest() } else { race.run_years() }
  }

  <button
    class="run"
    aria-disabled={race.rest.running}
    on.pointerdown={if event.button == 0 { @is_pointer_spent = begin_press() }}
    on.keydown={
      if event.key is not "Enter" | " " { return }
      if event.repeat { event.prevent_default() } else { @is_key_spent = begin_press() }
    }
    on.click={click(event.click_count > 0)}
  >
    <Icon name={if @is_running { icons.pause } else { icons.fast_forward }}/>
    if @is_running { "Pause" } else { "Let years run" }
  </button>
}
