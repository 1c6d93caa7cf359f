// The controls for watching a finished race from the ground.
import icons { Icon }
import ../rules/stand { last_year }
import ../state/race

pub view ReplayButton() {
  live is_replaying = race.replay_year is not none

  <button
    class.primary={not @is_replaying}
    on.click={if @is_replaying { race.end_replay() } else { race.play_replay() }}
  >
    if @is_replaying { "Stand up" } else { "Replay from the ground" }
  </button>
}

pub view ReplayBar() {
  live is_playing = race.play_replay.running

  year = race.replay_year else return

  <div class="replay">
    <button
      class="ghost icon"
      aria-label={if @is_playing { "Pause the replay" } else { "Play the replay" }}
      on.click={if @is_playing { race.hold_replay_at(year) } else { race.play_replay() }}
    >
      <Icon name={if @is_playing { icons.pause } else { icons.play }}/>
    </button>
    <input
      type="range"
      aria-label="Year of the replay"
      min="0"
      max={last_year}
      value={year}
      on.input={race.hold_replay_at(value)}
    />
  </div>
}
