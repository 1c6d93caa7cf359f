// This year's one chore.
import icons { Icon }
import ../rules/chore { WorkKind }
import ../rules/cut { cuts_left }
import ../rules/plant { stake_lifetime }
import ../state/race
import ../state/years
import ../words
import ./cut_back { CutDialog }
import ./keep_clear { KeepClear }
import ./transplant { TransplantDialog }

pub view Chores() {
  <section class="chores" aria-label="This year’s chore" tabindex="-1">
    if race.stand.chore_done is some(done) {
      <p class="done">
        <span>{words.headline(:tended(done.work), [done.plant], race.stand.neighbors)}</span>
        <button class="small" on.click={race.take_back_chore()}>
          <Icon name={icons.undo_2}/>"Take it back"
        </button>
      </p>
    } else {
      <h3>"One chore this year"</h3>
    }
    <Choices/>
    if race.plant.is_alive() { <KeepClear/> }
  </section>
}

view Choices() {
  var is_digging = false
  var is_cutting = false

  <div class="choices">
    <Choice
      label="Clear vines"
      hint="Opens its sky"
      kind={:clear_vines}
      on.choose={race.tend(:clear_vines)}
    >
      <Icon name={icons.scissors}/>
    </Choice>
    <Choice
      label="Stake"
      hint="Straight for {stake_lifetime} years"
      kind={:stake}
      on.choose={race.tend(:stake)}
    >
      <Icon name={icons.tent}/>
    </Choice>
    <Choice
      label="Transplant"
      hint="Find better light"
      kind={:transplant}
      on.choose={
        years.stop()
        @is_digging = true
      }
    >
      <Icon name={icons.shovel}/>
    </Choice>
    <Choice
      label="Cut back"
      hint="{cuts_left(race.stand).with_noun("cut", "cuts")} left"
      kind={:cut_back}
      on.choose={
        years.stop()
        @is_cutting = true
      }
    >
      <Icon name={icons.axe}/>
    </Choice>
  </div>
  if @is_cutting { <CutDialog on.close={@is_cutting = false}/> }
  if @is_digging { <TransplantDialog on.close={@is_digging = false}/> }
}

view Choice(label: Str, hint: Str, kind: WorkKind, children: view(), on.choose) {
  live refusal = race.stand.refusal_of_any(kind, race.chosen)

  <button aria-label={label} disabled={@refusal is not none} on.click={on.choose()}>
    <span>children() {label}</span>
    <small>
      if @refusal is some(reason) { {words.excuse(reason)} } else { {hint} }
    </small>
  </button>
}
