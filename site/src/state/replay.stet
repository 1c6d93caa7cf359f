// Watching a finished race again. It only picks the year to show, and never changes the race.
import ../rules/stand { Year, last_year }

const replayed_year = 280ms
const time_to_lie_down = 1800ms

// This is none unless a replay is on show.
pub var year: Year? = none

// Plays on from the year that's showing, or from the start if that's the last.
pub action play() {
  skip if running

  var reached = @year else last_year
  if reached == last_year {
    reached = 0
    @year = 0
    await sleep(time_to_lie_down)
  }

  while reached < last_year {
    await sleep(replayed_year)
    reached += 1
    @year = reached
  }
}

pub fn hold_at(new_year: Year) {
  play.stop()
  @year = new_year
}

pub fn end() {
  play.stop()
  @year = none
}
