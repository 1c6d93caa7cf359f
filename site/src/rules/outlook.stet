// What a plant is told that this year will do to it.
import ./plant { Cause, Growth, Plant, Season }
import ./trouble { troubles }

// A snap gives the size that the plant will be left, in centimeters.
pub type Outlook = grows(Growth) | snaps(height: Int, breadth: Int) | dies(Cause)

pub spec fn comes_true(outlook: Outlook, before: Plant, after: Plant) -> Bool {
  match outlook {
    :grows(growth) => after.is_alive()
      and after.height == before.height + growth.height
      and after.breadth == before.breadth + growth.breadth
    :snaps(height, breadth) =>
      after.is_alive() and after.height == height and after.breadth == breadth
    :dies(cause) => after.death?.cause == cause
  }
}

pub fn foretell(plant: Plant, season: Season) -> Outlook {
  require plant.is_alive()
  claim comes_true(result, plant, plant.after(season))

  // It's told a size in place of its growth just when it's warned that it will snap.
  spec warnings = troubles(plant, season.light, season.is_stormy)
  claim (result is :snaps(_, _)) == warnings.has(:about_to_snap)

  after = plant.after(season)
  if after.death is some(death) { return :dies(death.cause) }
  if season.is_stormy and plant.could_snap() { return :snaps(after.height, after.breadth) }
  :grows(plant.growth(season.light))
}
