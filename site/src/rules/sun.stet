// Where the sun stands over a forest in Belize, by the sun's own clock.
import math { tau }
import ./space { Vec }

const latitude_degrees = 17.0
const tilt_degrees = 23.44
const spring_equinox = 79
const minutes_in_day = 1440

pub const days_in_year = 365
pub const june_solstice = 171
pub const december_solstice = 354
pub const noon = 720

// No day of the year begins before `dawn` or ends after `dusk`.
pub const dawn = 320
pub const dusk = 1120
pub const minutes_per_beam = 10

// The first of January is day 0.
pub type Day = Int where 0 <= it < days_in_year

// The direction of the sun, which points below the horizon at night.
pub fn direction(day: Day, minute: Int) -> Vec {
  latitude = latitude_degrees.to_radians()
  season = tau * F64(day - spring_equinox) / F64(days_in_year)
  declination = tilt_degrees.to_radians() * season.sin()
  hour_angle = tau * F64(minute - noon) / F64(minutes_in_day)
  toward_noon = declination.cos() * hour_angle.cos()
  Vec {
    east: -declination.cos() * hour_angle.sin(),
    north: latitude.cos() * declination.sin() - latitude.sin() * toward_noon,
    up: latitude.sin() * declination.sin() + latitude.cos() * toward_noon,
  }
}

// One sunbeam stands for ten minutes of sunshine.
pub data Beam { minute: Int, direction: Vec }

// A day's beams, from sunrise to sunset.
pub fn beams(day: Day) -> List<Beam> {
  var found = List<Beam>()
  for minute in dawn..=dusk by minutes_per_beam {
    beam = Beam { minute, direction: direction(day, minute) }
    if beam.direction.up > 0.001 { found.push(beam) }
  }

  found
}

// What a beam gives a level leaf, from 0 at the horizon to 100 overhead.
pub fn Beam.strength(self) -> Int { (@direction.up * 100.0).round().to_int_clamped(0, 100) }

// The day and minute when the sun is nearest to a direction. The sun passes each place twice a
// year, so this keeps to the same side of the solstices as `today`.
pub fn nearest_time(target: Vec, today: Day) -> (Day, Int) {
  var best = (today, noon), least = F64.infinity()
  for day in 0..days_in_year {
    if are_days_shortening(day) != are_days_shortening(today) { continue }
    for beam in beams(day) {
      miss = beam.direction.minus(target).at_height(0.0).length()
      if miss < least { (best, least) = ((day, beam.minute), miss) }
    }
  }

  best
}

fn are_days_shortening(day: Day) -> Bool { june_solstice <= day < december_solstice }
