// The year, and the buttons that pass it.
import icons { Icon }
import ../rules/stand { last_year }
import ../state/race
import ./replay { ReplayButton }

pub view Calendar() {
  live is_running = race.run_years.running

  <p class="year">"Year " <b>{race.stand.year}</b> " of {last_year}"</p>
  if not race.game.now.is_over() {
    <button class="run" on.click={if @is_running { race.pause() } else { race.run_years() }}>
      <Icon name={if @is_running { icons.pause } else { icons.fast_forward }}/>
      if @is_running { "Pause" } else { "Let years run" }
    </button>
    <button class="primary" on.click={race.next_year()}>"Next year"</button>
  } else {
    <ReplayButton/>
  }
}
