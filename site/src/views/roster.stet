// A button for each of the twelve, which fills up as it climbs toward the roof.
import icons { Icon }
import ../rules/canopy { roof_height }
import ../rules/space { meters }
import ../rules/trouble { Trouble }
import ../state/race
import ../words

pub view Roster() {
  <div class="roster" role="group" aria-label="The twelve seedlings">
    for id, plant in race.stand.plants key id {
      troubles = race.troubles_of(id)
      is_kept_clear = race.game.is_kept_clear(id)
      <button
        class="plain {plant.species.name}"
        class.dead={not plant.is_alive()}
        aria-label={words.name(id)}
        data-tip={words.summary(plant, troubles, id == race.leader, is_kept_clear)}
        aria-pressed={id == race.chosen}
        on.click={race.look_from(id)}
      >
        <i style.height="{min(100.0, 100.0 * meters(plant.height) / roof_height)}%"></i>
        <b>{words.name(id)}</b>
        <small>
          if plant.is_alive() { {words.length(plant.height)} } else { "dead" }
        </small>
        <span class="marks">
          if id == race.leader {
            <span class="mark-leader"><Icon name={icons.crown}/></span>
          }
          for trouble in troubles { <Mark kind={trouble}/> }
          if is_kept_clear {
            <span class="mark-kept-clear"><Icon name={icons.scissors}/></span>
          }
        </span>
      </button>
    }
  </div>
}

view Mark(kind: Trouble) {
  <span class="mark-{kind.name}">
    match kind {
      :worn_out => <Icon name={icons.hourglass}/>
      :starving => <Icon name={icons.moon}/>
      :about_to_snap | :leaning => <Icon name={icons.wind}/>
      :vines => <Icon name={icons.shell}/>
    }
  </span>
}
