// The sky over the chosen plant's top leaf, as a chore would leave it.
import ../paint/upward { Upward }
import ../rules/chore { Chore }
import ../state/race
import ../words
import ./picture { Picture }

// With no chore, or one that's refused, it shows the present sky. `marks_gains` puts a dot on each
// patch that would be brighter, and `caption` is told whether there are any dots.
pub view Preview(chore: Chore?, marks_gains: Bool = false, caption: view(Bool)) {
  live after = if chore is some(tried) {
    race.stand.tended(tried) catch _ { race.stand }
  } else {
    race.stand
  }

  live sky = @after.sky_over(race.chosen, :top)
  live gains: List<Int> = if marks_gains {
    @sky.brightened_since(race.stand.sky_over(race.chosen, :top))
  } else {
    []
  }

  live overhead = Upward(@after, @sky, marked: @gains)

  <figure>
    <Picture
      id="preview"
      aria-label="{words.percent(@sky.open_share())} of the sky is open"
      subject={:upward(@overhead)}
    />
    <figcaption>caption(not @gains.is_empty())</figcaption>
  </figure>
}
