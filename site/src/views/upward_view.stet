// The sky over the chosen leaf, with a sun that can be dragged.
import ../paint/sun_path { SunPath }
import ../paint/upward { Upward }
import ../state/race
import ../state/sundial
import ../words
import ./picture { DragPicture, Picture }

pub view UpwardView() {
  live leaves = Upward(race.stand, race.sky)
  live course = SunPath { sky: race.sky, day: sundial.day, minute: sundial.minute }

  <div class="dome">
    <Picture
      id="sky"
      aria-label="Looking up, {words.percent(race.sky.open_share())} of the sky is open"
      subject={:upward(@leaves)}
    />
    <DragPicture
      id="sun"
      aria-label="The sun’s path on {words.date(sundial.day)}"
      subject={:sun_path(@course)}
      on.follow={sundial.move_sun_to(upward.direction_at(value.frame, value.point))}
    />
    <small aria-hidden="true">"Looking up"</small>
    <small aria-hidden="true">"Drag the sun"</small>
  </div>
}
