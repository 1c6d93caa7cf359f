// What there is to say about this year, over a corner of the scene.
import icons { Icon }
import ../rules/news { stories }
import ../state/race
import ../state/years
import ../words
import ./outcome { Outcome }

pub view Bulletin() {
  live latest = race.journal.filter(news => news.year == race.stand.year)
  live headlines =
    stories(@latest).map(story => words.headline(story.event, story.plants, race.stand.neighbors))

  <div class="bulletin" class.ending={race.stand.is_over()} role="status">
    if race.stand.year == 0 and race.journal.is_empty() { <Welcome/> }
    if race.stand.is_over() { <Outcome/> }
    for headline in @headlines { <p>{headline}</p> }
    if race.is_storm_due {
      <p class="urgent"><Icon name={icons.wind}/>"A storm is due this year."</p>
    }
    if race.was_overtaken {
      <p class="urgent">"That wasn’t done, because the race had moved on in another tab."</p>
    }
    if years.stopped_for is some(id) {
      <p class="urgent">"The years have stopped for {words.name(id)}."</p>
    }
  </div>
}

view Welcome() {
  <div class="story welcome">
    <h2>"Twelve seedlings, one hole in the roof"</h2>
    "Click a leaf to see its sky. You have one chore a year, and eighty years to raise the tree that closes the gap."
  </div>
}
