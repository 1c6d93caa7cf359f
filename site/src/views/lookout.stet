// The chosen plant, and the sky over one of its leaves.
import ../rules/shape { Leaf }
import ../state/race
import ../words
import ./upward_view { UpwardView }

pub view Lookout() {
  <header class="who">
    <h2 class="{race.plant.species.name}">
      "{words.name(race.chosen)} " <small>"the {words.species_name(race.plant.species)}"</small>
    </h2>
    <small class="size">
      <span>"{words.exact_length(race.plant.height)} tall"</span>
      <span>"{words.exact_length(race.plant.breadth)} wide"</span>
    </small>
    <p>{words.character(race.plant.species)}</p>
  </header>
  <UpwardView/>
  <Leaves/>
  if race.plant.death is some(death) {
    <p class="prospects">"{words.epitaph(death)}. This is the sky over where its leaves were."</p>
  } else {
    <Prospects/>
    if not race.stand.is_over() { <Condition/> }
  }
}

view Leaves() {
  <div class="leaves" role="group" aria-label="The leaf to look up from">
    for leaf in Leaf.all {
      <button
        class="plain"
        aria-pressed={leaf == race.leaf}
        on.click={race.look_from(race.chosen, leaf)}
      >
        <small>{words.leaf_name(leaf)}</small>
        <b>{words.percent(race.stand.sky_over(race.chosen, leaf).light())}</b>
      </button>
    }
  </div>
}

view Prospects() {
  <p class="prospects">
    "Its five leaves average " <b>{words.percent(race.light)}</b>
    " of full daylight, and it needs {words.percent(race.plant.species.need)}. "
    if race.outlook is some(:grows(growth)) {
      "This year that buys " <b>"{growth.height} cm"</b> " of height and "
      <b>"{growth.breadth} cm"</b> " of breadth."
    } else if race.outlook is some(:snaps(height, breadth)) {
      "This year’s storm will leave it " <b>{words.exact_length(height)}</b> " tall and "
      <b>{words.exact_length(breadth)}</b> " wide."
    }
  </p>
}

view Condition() {
  <ul class="condition">
    for trouble in race.troubles {
      <li class="trouble">{words.warning(trouble, race.plant)}</li>
    }
    if race.troubles.is_empty() { <li>"Healthy"</li> }
    if race.plant.lean > 0 and not race.plant.could_snap() { <li>"Leans {race.plant.lean}°"</li> }
    if race.plant.stake_years > 0 {
      <li>"Staked for {race.plant.stake_years.with_noun("year", "years")}"</li>
    }
    if race.plant.settling_years > 0 { <li>"Settling in, slowed by up to half"</li> }
  </ul>
}
