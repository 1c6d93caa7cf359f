// The chosen plant, and the sky over one of its leaves.
import ../paint/brush { Frame, Point }
import ../paint/upward { Upward }
import ../rules/shape { Leaf }
import ../state/race
import ../state/sundial
import ../words
import ./picture { Picture }

pub view Lookout() {
  <header class="who">
    <h2 class="{race.plant.species.name}">
      "{words.name(race.chosen)} " <small>"the {words.species_name(race.plant.species)}"</small>
    </h2>
    <p>{words.character(race.plant.species)}</p>
  </header>
  <UpwardView/>
  <Leaves/>
  <Prospects/>
}

view UpwardView() {
  var is_dragging = false
  live shown = Upward {
    sky: race.sky,
    species: race.stand.plants.map(plant => plant.species),
    day: sundial.day,
    minute: sundial.minute,
  }

  fn drag_sun(event: PointerEvent) {
    if not @is_dragging { return }
    frame = Frame { width: event.width, height: event.height }
    sundial.move_sun_to(upward.direction_at(frame, Point { x: event.x, y: event.y }))
  }

  <Picture
    id="sky"
    aria-label="Looking up, {words.percent(race.sky.open_share())} of the sky is open"
    subject={:upward(@shown)}
    on.pointerdown={
      @is_dragging = event.button == 0
      drag_sun(event)
    }
    on.pointermove={drag_sun(event)}
    on.pointerup={@is_dragging = false}
    on.pointercancel={@is_dragging = false}
  />
}

view Leaves() {
  <div class="leaves" role="group" aria-label="The leaf to look up from">
    for leaf in Leaf.all {
      <button
        class="plain"
        aria-pressed={leaf == race.leaf}
        on.click={race.look_from(race.chosen, leaf)}
      >
        <small>{words.leaf_name(leaf)}</small>
        <b>{words.percent(race.stand.sky_over(race.chosen, leaf).light())}</b>
      </button>
    }
  </div>
}

view Prospects() {
  live growth = race.plant.growth(race.light)

  <p class="prospects">
    "Its five leaves average " <b>{words.percent(race.light)}</b>
    " of full daylight, and it needs {words.percent(race.plant.species.need)}. "
    "This year that buys " <b>"{@growth.height} cm"</b> " of height and "
    <b>"{@growth.breadth} cm"</b> " of breadth."
  </p>
}
