// Choosing a crown to cut back, by the light that each would give.
import widgets/dialog
import ../rules/chore { Chore, Rival }
import ../rules/cut { Offer }
import ../state/race
import ../words
import ./preview { Preview }

const first_rows = 5

pub view CutDialog(on.close) {
  var wanted: Rival? = none
  var shows_all = false
  live offers = cut.offers(race.stand, race.chosen)
  live row_count = if @shows_all { @offers.size } else { min(first_rows, @offers.size) }
  live rows: List<Offer> = @offers[..@row_count]

  // Another tab can change the race meanwhile, and then the wanted row may go or be refused.
  live picked = @rows.first_where(row => row.rival == @wanted and row.protection is none)?.rival
  live chore = @picked.map(rival => Chore { plant: race.chosen, work: :cut_back(rival) })
  live refusal = if @chore is some(chore) { race.stand.refusal(chore) } else { none }
  live allowed_chore = if @refusal is none { @chore } else { none }

  fn cut_back() {
    race.tend(:cut_back(@picked else return))
    on.close()
  }

  <dialog.Dialog class="cut-back" aria-labelledby="cut-title" on.close={on.close()}>
    <h2 id="cut-title">"Cut back for {words.name(race.chosen)}"</h2>
    <p class="muted">
      "{words.name(race.chosen)} has {words.percent(race.light)} of full daylight now."
    </p>
    <div class="pair">
      <div class="offers">
        if @offers.is_empty() {
          <p>"No cut would give {words.name(race.chosen)} more light."</p>
        } else {
          <div role="radiogroup" aria-label="The crown to cut, and the light that it would give">
            // Show all goes when it's pressed, so the first of its rows takes the focus.
            for index, row in @rows key row.rival {
              <Row
                offer={row}
                is_picked={row.rival == @picked}
                takes_focus={index == first_rows}
                on.pick={@wanted = row.rival}
              />
            }
          </div>
        }
        if @rows.size < @offers.size {
          <button class="ghost small" on.click={@shows_all = true}>"Show all"</button>
        }
      </div>
      <Preview chore={@allowed_chore} marks_gains>
        view caption(has_dots) {
          if @allowed_chore is none {
            "Looking up from its top leaf now"
          } else if has_dots {
            "After the cut, with gold dots where it’s brighter"
          } else {
            "This cut brightens only its lower leaves"
          }
        }
      </Preview>
    </div>
    <footer>
      <p class="verdict" role="status">
        if @refusal is some(reason) {
          {words.excuse(reason)}
        } else if @picked is some(rival) {
          {words.loss(rival, race.stand)}
        } else if @offers.any(offer => offer.protection is none) {
          "Pick a crown to see what it would lose"
        }
      </p>
      <button on.click={on.close()}>"Cancel"</button>
      <button class="primary" disabled={@allowed_chore is none} on.click={cut_back()}>
        "Cut it back"
      </button>
    </footer>
  </dialog.Dialog>
}

view Row(offer: Offer, is_picked: Bool, takes_focus: Bool, on.pick) {
  <label>
    <input
      type="radio"
      name="rival"
      checked={is_picked}
      autofocus={takes_focus}
      disabled={offer.protection is not none}
      on.change={on.pick()}
    />
    <span>{words.rival_name(offer.rival, race.stand.neighbors)}</span>
    if offer.protection is some(reason) { <small>{words.excuse(reason)}</small> }
    <b>{words.percent(offer.light)}</b>
  </label>
}
