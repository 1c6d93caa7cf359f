// The living plants side by side.
import fields
import extra/data_table
import ../rules/chore { PlantId }
import ../state/race
import ../words

data Standing {
  id: PlantId,
  name: Text,
  kind: Text,
  height: Int,
  breadth: Int,
  light: Int,
  rings: Int,
}

Standing is fields.Fields

fn standing_of(id: PlantId) -> Standing {
  plant = race.stand.plants[id]
  Standing {
    id,
    name: words.name(id),
    kind: words.species_name(plant.species),
    height: plant.height,
    breadth: plant.breadth,
    light: race.lights[id],
    rings: plant.rings.size,
  }
}

pub view Standings() {
  live everyone = List.filled_by(race.stand.plants.size, id => standing_of(id))
  live living = @everyone.filter(row => race.stand.plants[row.id].is_alive())
  live columns = [
    data_table.column("name", "Name"),
    data_table.column("kind", "Species"),
    data_table.column("height", "Height"),
    data_table.column("breadth", "Breadth"),
    data_table.column("light", "Light"),
    data_table.column("rings", "Rings"),
  ]
  live table = data_table.table(@living, row => row.name, @columns, default_sort: "-height")

  <data_table.Table
    table={@table}
    label="Standings"
    empty="None of the twelve is left."
    cards={false}
  >
    view cell(row, field) {
      match field {
        "name" => <button
          class="link {race.stand.plants[row.id].species.name}"
          aria-label="Choose {row.name}"
          on.click={race.look_from(row.id)}
        >
          {row.name}
        </button>
        "height" => "{words.length(row.height)}"
        "breadth" => "{words.length(row.breadth)}"
        "light" => "{words.percent(row.light)}"
        else => "{@table.cell_text(row, field)}"
      }
    }
  </data_table.Table>
}
