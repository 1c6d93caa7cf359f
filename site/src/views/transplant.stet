// Choosing a new spot for a sapling, with the sky that it would have there.
import widgets/dialog
import ../paint/floor_plan { FloorPlan }
import ../rules/chore { Chore, is_in_clearing }
import ../rules/plant { Spot, years_to_settle }
import ../state/race
import ../words
import ./picture { DragPicture }
import ./preview { Preview }

// In centimeters.
const key_step = 25

pub view TransplantDialog(on.close) {
  var target = race.plant.spot
  live chore = Chore { plant: race.chosen, work: :transplant(@target) }
  live refusal = race.stand.refusal(@chore)

  <dialog.Dialog class="transplant" aria-labelledby="transplant-title" on.close={on.close()}>
    <h2 id="transplant-title">"Transplant {words.name(race.chosen)}"</h2>
    <p class="muted">
      "Gold ground has the most light this year. A move cuts its growth by up to half for {years_to_settle} years."
    </p>
    <div class="pair">
      <figure>
        <SpotPicker target={edit @target} is_allowed={@refusal is none}/>
        <figcaption>"Looking down"</figcaption>
      </figure>
      <Preview chore={@chore}>
        view caption(_) {
          if @refusal is none {
            "Looking up from the new spot"
          } else {
            "Looking up from where it is"
          }
        }
      </Preview>
    </div>
    <footer>
      <p class="verdict" role="status">
        if @target == race.plant.spot {
          "Click a spot, or use the arrow keys"
        } else if @refusal is some(reason) {
          {words.excuse(reason)}
        } else {
          "Light: {words.percent(race.light)} now, "
          <b>"{words.percent(race.stand.light_at(race.chosen, @target))} there"</b>
        }
      </p>
      <button on.click={on.close()}>"Cancel"</button>
      <button
        class="primary"
        disabled={@refusal is not none}
        on.click={
          race.tend(@chore.work)
          on.close()
        }
      >
        "Plant it here"
      </button>
    </footer>
  </dialog.Dialog>
}

view SpotPicker(edit target: Spot, is_allowed: Bool) {
  live readings = floor_plan.survey(race.stand, race.chosen)
  live plan = FloorPlan {
    readings: @readings,
    plants: race.stand.plants,
    sapling: race.chosen,
    target: @target,
    is_allowed,
  }

  fn nudge(east: Int, north: Int) {
    next = Spot { east: @target.east + east * key_step, north: @target.north + north * key_step }
    if is_in_clearing(next) or not is_in_clearing(@target) { @target = next }
  }

  <DragPicture
    id="plan"
    tabindex="0"
    autofocus
    aria-label="A map of the clearing. The arrow keys move the new spot."
    subject={:floor_plan(@plan)}
    on.follow={@target = floor_plan.spot_at(value.frame, value.point)}
    on.keydown.left.prevent={nudge(-1, 0)}
    on.keydown.right.prevent={nudge(1, 0)}
    on.keydown.up.prevent={nudge(0, 1)}
    on.keydown.down.prevent={nudge(0, -1)}
  />
}
