// A button for each of the twelve, which fills up as it climbs toward the roof.
import ../rules/canopy { roof_height }
import ../rules/space { meters }
import ../state/race
import ../words

pub view Roster() {
  <div class="roster" role="group" aria-label="The twelve seedlings">
    for id, plant in race.stand.plants key id {
      <button
        class="plain {plant.species.name}"
        class.dead={not plant.is_alive()}
        aria-label={words.name(id)}
        aria-pressed={id == race.chosen}
        on.click={race.look_from(id)}
      >
        <i style.height="{min(100.0, 100.0 * meters(plant.height) / roof_height)}%"></i>
        <b>{words.name(id)}</b>
        <small>
          if plant.is_alive() { {words.length(plant.height)} } else { "dead" }
        </small>
      </button>
    }
  </div>
}
