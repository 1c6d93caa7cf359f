// How the race ended, and how it would have ended with nobody there.
import ../rules/stand { Stand }
import ../state/race
import ../words

// The same gap after eighty years without a chore.
var left_alone: Stand? = none

// It grows a year at a time, so that the page doesn't freeze.
task grow_left_alone {
  run while race.game.now.is_over()
  restart on race.game.gap

  @left_alone = none
  var wild = Stand(race.game.gap)
  while not wild.is_over() {
    await sleep(1ms)
    wild = wild.next_year()
  }

  @left_alone = wild
}

pub view Outcome() {
  <div class="story">
    if race.game.now.leader() is some(id) {
      winner = race.game.now.plants[id]
      <h2>"{words.name(id)} closed the gap"</h2>
      <span>
        "The {words.species_name(winner.species)} is {words.length(winner.height)} tall and {words.length(winner.breadth)} across, with {winner.rings.size} rings."
      </span>
    } else {
      <h2>"The neighbors took the gap"</h2>
      <span>"None of the twelve holds a place in the roof."</span>
    }
    if @left_alone is some(wild) {
      <em>{words.what_if(race.game.now.leader(), wild.leader())}</em>
    }
  </div>
}
