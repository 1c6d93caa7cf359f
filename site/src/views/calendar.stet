// The year, and the buttons that pass it.
import icons { Icon }
import ../rules/stand { last_year }
import ../state/race
import ../state/years
import ./replay { ReplayButton }

pub view Calendar() {
  <p class="year">"Year " <b>{race.stand.year}</b> " of {last_year}"</p>
  if not race.game.now.is_over() {
    <RunButton/>
    <button class="primary" on.click={race.next_year()}>"Next year"</button>
  } else {
    <ReplayButton/>
  }
}

view RunButton() {
  live presses = years.button_presses()

  <button
    class="run"
    aria-disabled={years.is_button_locked}
    on.pointerdown={@presses.pointer_down(event)}
    on.keydown={@presses.key_down(event)}
    on.click={@presses.click(event)}
  >
    <Icon name={if years.are_running { icons.pause } else { icons.fast_forward }}/>
    if years.are_running { "Pause" } else { "Let years run" }
  </button>
}
