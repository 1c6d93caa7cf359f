// A button for each of the twelve, which fills up as it climbs toward the roof.
import icons { Icon }
import ../rules/canopy { roof_height }
import ../rules/chore { PlantId }
import ../rules/space { meters }
import ../rules/trouble { Trouble }
import ../state/race
import ../words

pub live tips = List.filled_by(race.stand.plants.size, id => tip_for(id))

fn tip_for(id: PlantId) -> Text {
  (plant, troubles) = (race.stand.plants[id], race.troubles_of(id))
  words.summary(plant, troubles, id == race.leader, race.game.is_kept_clear(id))
}

pub view Roster() {
  <div class="roster" role="group" aria-label="The twelve seedlings">
    for id, plant in race.stand.plants key id {
      <button
        class="plain {plant.species.name}"
        class.dead={not plant.is_alive()}
        aria-label={words.name(id)}
        data-tip={@tips[id]}
        aria-pressed={id == race.chosen}
        on.click={race.look_from(id)}
      >
        <i style.height="{min(100.0, 100.0 * meters(plant.height) / roof_height)}%"></i>
        <b>{words.name(id)}</b>
        <small>
          if plant.is_alive() { {words.length(plant.height)} } else { "dead" }
        </small>
        <span class="marks">
          if id == race.leader {
            <span class="mark-leader"><Icon name={icons.crown}/></span>
          }
          for trouble in race.troubles_of(id) { <Mark kind={trouble}/> }
          if race.game.is_kept_clear(id) {
            <span class="mark-kept-clear"><Icon name={icons.scissors}/></span>
          }
        </span>
      </button>
    }
  </div>
}

view Mark(kind: Trouble) {
  <span class="mark-{kind.name}">
    match kind {
      :worn_out => <Icon name={icons.hourglass}/>
      :starving => <Icon name={icons.moon}/>
      :about_to_snap | :leaning => <Icon name={icons.wind}/>
      :vines => <Icon name={icons.shell}/>
    }
  </span>
}
