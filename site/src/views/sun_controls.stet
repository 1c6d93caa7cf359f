// The day and the hour. The hour's track is lit wherever a sunbeam reaches the chosen leaf.
import icons { Icon }
import ../rules/sun { Beam }
import ../state/race
import ../state/sundial
import ../words

pub view SunControls() {
  live beam = Beam { minute: sundial.minute, direction: sundial.direction }
  live fate = if @beam.direction.up > 0.0 {
    words.beam_fate(race.sky.patch_for(@beam))
  } else {
    "the sun is down"
  }

  <div class="sun-controls">
    <TraceButton/>
    <label class="hour">
      <span><b>{words.clock(sundial.minute)}</b> " · {@fate}"</span>
      <Sunflecks/>
      <input
        type="range"
        aria-label="Time of day"
        aria-valuetext={words.clock(sundial.minute)}
        min={sun.dawn}
        max={sun.dusk}
        step="5"
        value={sundial.minute}
        on.input={sundial.set_minute(value)}
      />
    </label>
    <label class="day">
      <span>
        <b>{words.date(sundial.day)}</b> " · {words.sunshine(race.sky.sunny_minutes(sundial.day))}"
      </span>
      <input
        type="range"
        aria-label="Day of the year"
        aria-valuetext={words.date(sundial.day)}
        min="0"
        max={sun.days_in_year - 1}
        value={sundial.day}
        on.input={sundial.set_day(value)}
      />
    </label>
  </div>
}

view TraceButton() {
  live is_tracing = sundial.trace_day.running

  <button
    class="small"
    aria-pressed={@is_tracing}
    on.click={if @is_tracing { sundial.set_minute(sundial.minute) } else { sundial.trace_day() }}
  >
    <Icon name={if @is_tracing { icons.pause } else { icons.sun }}/>"Trace the day"
  </button>
}

view Sunflecks() {
  <svg viewBox="{sun.dawn} 0 {sun.dusk - sun.dawn} 1" preserveAspectRatio="none" aria-hidden="true">
    for beam in sun.beams(sundial.day) key beam.minute {
      <rect
        x={beam.minute - sun.minutes_per_beam / 2}
        width={sun.minutes_per_beam}
        height="1"
        opacity={F64(race.sky.patch_for(beam).openness) / 100.0}
      />
    }
  </svg>
}
