// The controls for watching a finished race from the ground.
import icons { Icon }
import ../rules/stand { last_year }
import ../state/replay

pub view ReplayButton() {
  live is_replaying = replay.year is not none

  <button
    class.primary={not @is_replaying}
    on.click={if @is_replaying { replay.end() } else { replay.play() }}
  >
    if @is_replaying { "Stand up" } else { "Replay from the ground" }
  </button>
}

pub view ReplayBar() {
  live is_playing = replay.play.running

  year = replay.year else return

  <div class="replay">
    <button
      class="ghost icon"
      aria-label={if @is_playing { "Pause the replay" } else { "Play the replay" }}
      on.click={if @is_playing { replay.hold_at(year) } else { replay.play() }}
    >
      <Icon name={if @is_playing { icons.pause } else { icons.play }}/>
    </button>
    <input
      type="range"
      aria-label="Year of the replay"
      min="0"
      max={last_year}
      value={year}
      on.input={replay.hold_at(value)}
    />
  </div>
}
