// The forester's notebook: the race so far, the chosen trunk's rings, and the journal.
import ../paint/race_chart { RaceChart, SizeHistory }
import ../paint/ring_strip { RingStrip }
import ../rules/game { Measure }
import ../rules/news { News }
import ../state/race
import ../words
import ./picture { Picture }
import ./standings { Standings }

pub view Notebook() {
  <div class="notebook">
    <section><Race/></section>
    <section><h2>"{words.name(race.chosen)}’s rings"</h2><Rings/></section>
    <section><h2>"Still standing"</h2><Standings/></section>
    <section><h2>"Journal"</h2><Journal/></section>
  </div>
}

view Race() {
  var measure = Measure.height
  live histories = List.filled_by(race.stand.plants.size, id => SizeHistory {
    id,
    species: race.stand.plants[id].species,
    sizes: race.game.sizes_of(id, @measure, race.stand.year),
    is_alive: race.stand.plants[id].is_alive(),
  })

  <header>
    <h2>"The race"</h2>
    <div class="segmented" role="group" aria-label="What the chart shows">
      for choice in Measure.all {
        <button aria-pressed={choice == @measure} on.click={@measure = choice}>
          {words.measure_name(choice)}
        </button>
      }
    </div>
  </header>
  <p class="lead">{words.lead(race.leader)}</p>
  <Picture
    id="race-chart"
    aria-label="Each plant’s {@measure.name}, year by year"
    subject={:race_chart(RaceChart {
      measure: @measure,
      histories: @histories,
      chosen: race.chosen,
    })}
  />
  <p>"After eighty years, the gap goes to the broadest living crown that has reached the roof."</p>
}

view Rings() {
  live count = race.plant.rings.size
  live waited = race.plant.years_waited

  <Picture id="rings" aria-label="A slice through its trunk" subject={:rings(race.plant.rings)}/>
  <Picture
    id="ring-strip"
    aria-label="{@count.with_noun("bar", "bars")}, with {@waited} before the giant fell"
    subject={:ring_strip(RingStrip { rings: race.plant.rings, years_waited: @waited })}
  />
  <p class="ring-count">
    "{@count.with_noun("ring", "rings")}: {@waited} from the giant’s shade and {@count - @waited} since. "
    "The trunk is {(race.plant.trunk_radius() * 200.0).to_fixed(1)} cm across, and paler wood grew in better light."
  </p>
  <p>"Each ring has a bar, oldest on the left. A taller bar is a wider ring."</p>
}

fn line_for(news: News) -> Text {
  words.headline(news.event, [news.plant], race.stand.neighbors)
}

view Journal() {
  live entries = race.journal.filter(news => news.year <= race.stand.year).reversed()

  if @entries.is_empty() {
    <p>"The giant has only just fallen. Your chores and the forest’s news will go here."</p>
  }
  <ol class="journal" tabindex="0" aria-label="The journal, latest first">
    for news in @entries key "{news.year} {line_for(news)}" {
      <li><small>"Year {news.year} "</small>{line_for(news)}</li>
    }
  </ol>
}
