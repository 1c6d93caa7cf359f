// The sky over the chosen leaf, with a sun that can be dragged.
import ../paint/brush { Frame, Point }
import ../paint/sun_path { SunPath }
import ../paint/upward { Upward }
import ../state/race
import ../state/sundial
import ../words
import ./picture { Picture }

pub view UpwardView() {
  var is_dragging = false
  live leaves = Upward(race.stand, race.sky)
  live course = SunPath { sky: race.sky, day: sundial.day, minute: sundial.minute }

  fn drag_sun(event: PointerEvent) {
    if not @is_dragging { return }
    frame = Frame { width: event.width, height: event.height }
    sundial.move_sun_to(upward.direction_at(frame, Point { x: event.x, y: event.y }))
  }

  <div class="dome">
    <Picture
      id="sky"
      aria-label="Looking up, {words.percent(race.sky.open_share())} of the sky is open"
      subject={:upward(@leaves)}
    />
    <Picture
      id="sun"
      aria-label="The sun’s path on {words.date(sundial.day)}"
      subject={:sun_path(@course)}
      on.pointerdown={
        @is_dragging = event.button == 0
        drag_sun(event)
      }
      on.pointermove={drag_sun(event)}
      on.pointerup={@is_dragging = false}
      on.pointercancel={@is_dragging = false}
    />
    <small aria-hidden="true">"Looking up"</small>
    <small aria-hidden="true">"Drag the sun"</small>
  </div>
}
