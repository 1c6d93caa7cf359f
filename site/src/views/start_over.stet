// Beginning again, in this gap or another.
import icons { Icon }
import widgets/dialog
import ../rules/game { GapNumber }
import ../state/race
import ../state/years

pub view StartOver() {
  var is_asking = false

  <button
    class="ghost icon"
    aria-label="Start over"
    data-tip="Start over"
    on.click={
      years.stop()
      @is_asking = true
    }
  >
    <Icon name={icons.rotate_ccw}/>
  </button>
  if @is_asking { <GapChooser on.close={@is_asking = false}/> }
}

view GapChooser(on.close) {
  var gap: GapNumber? = race.game.gap

  fn begin() {
    race.start(@gap else return)
    on.close()
  }

  <dialog.Dialog aria-labelledby="start-title" on.close={on.close()}>
    <h2 id="start-title">"Start over"</h2>
    <form on.submit={begin()}>
      <p class="muted">
        "This race will be forgotten. The same number always brings the same seedlings and storms, so you can try again, or challenge a friend."
      </p>
      <div>
        <label>
          "Gap number"
          <input inputmode="numeric" aria-describedby="gap-mistake" value={edit @gap}/>
        </label>
        <small id="gap-mistake" role="status">
          if @gap is none { "Choose a number from 1 to 9999." }
        </small>
      </div>
      <footer>
        <button type="button" on.click={@gap = 1 + Random.below(9999)}>
          <Icon name={icons.dices}/>"Any gap"
        </button>
        <button type="button" on.click={on.close()}>"Cancel"</button>
        <button class="primary" disabled={@gap is none}>"Begin"</button>
      </footer>
    </form>
  </dialog.Dialog>
}
