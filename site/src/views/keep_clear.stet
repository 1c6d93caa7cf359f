// The box that has the chosen plant's vines cleared for the player.
import ../state/race

pub view KeepClear() {
  <div class="keep-clear">
    <label>
      <input
        type="checkbox"
        aria-describedby="keep-clear-hint"
        checked={race.game.is_kept_clear(race.chosen)}
        on.change={race.set_kept_clear(checked)}
      />
      "Keep it clear"
    </label>
    <small id="keep-clear-hint">"Each clearing takes the year’s chore"</small>
  </div>
}
