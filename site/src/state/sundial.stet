// The day and the minute whose sunbeams are on show. They make no difference to what grows.
import ../rules/space { Vec }
import ../rules/sun { Day }

const minutes_per_second = 75.0

pub var day: Day = 109
var exact_minute = 670.0

pub live minute = @exact_minute.to_int_clamped(sun.dawn, sun.dusk)
pub live direction = sun.direction(@day, @minute)

pub fn set_day(new_day: Day) { @day = new_day }

pub fn set_minute(new_minute: Int) {
  trace_day.stop()
  @exact_minute = F64(new_minute)
}

pub fn move_sun_to(target: Vec) {
  (new_day, new_minute) = sun.nearest_time(target, @day)
  set_day(new_day)
  set_minute(new_minute)
}

// Takes the sun once round the day, and back to where it was.
pub action trace_day() {
  skip if running

  since_dawn = @exact_minute - F64(sun.dawn)
  day_length = F64(sun.dusk - sun.dawn)
  started = await Window.next_frame()
  loop {
    seconds = (await Window.next_frame() - started) / 1000.0
    passed = min(seconds * minutes_per_second, day_length)
    @exact_minute = F64(sun.dawn) + (since_dawn + passed).floor_mod(day_length)
    if passed >= day_length { return }
  }
}
