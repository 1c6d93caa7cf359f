// The sky over one leaf. The upward view paints a Sky, and growth is fed by a Sky's light.
import ./canopy { Canopy, Patch, Percent, filtered }
import ./dome
import ./sun { Beam, Day }
import ./vines

const vine_openness: Percent = 10

// In thousandths of what an open field gets.
pub type Light = Int where 0 <= it <= 1000

// It has one patch for each of `dome.directions`.
pub type Sky { pub readonly patches: List<Patch> }

pub fn Sky.under(canopy: Canopy, vine_load: Percent = 0) -> Sky {
  claim result.patches.size == dome.directions.size
  claim every patch in result.patches {
    if patch.cover is :open { patch.openness == 100 }
  }

  // Each patch is what the leaf sees in its direction, unless a vine crosses it and dims it more.
  claim every index, patch in result.patches {
    beyond = canopy.look(dome.directions[index])
    if vine_load < vines.covering_loads[index] {
      patch == beyond
    } else {
      patch.cover is :vine and patch.openness == filtered(beyond.openness, 10)
    }
  }

  var patches = List<Patch>()
  for index, direction in dome.directions {
    patch = canopy.look(direction)
    if vine_load >= vines.covering_loads[index] {
      patches.push(Patch { cover: :vine, openness: filtered(patch.openness, vine_openness) })
    } else {
      patches.push(patch)
    }
  }

  Sky { patches }
}

// The light of a whole year.
pub fn Sky.light(self) -> Light {
  // It's the nearest thousandth to the share of the year's light that the patches let through.
  spec whole = 100 * dome.open_field_light
  claim (result * whole - 1000 * caught(@patches, dome.yearly_light)).abs() * 2 <= whole

  share(caught(@patches, dome.yearly_light), 100 * dome.open_field_light)
}

// Each of the first `count` patches passes its own share of the light that's behind it.
spec fn let_through(patches: [Patch], behind: [u32], count: Size) -> Int {
  require count <= patches.size and count <= behind.size

  range_list(0, count).sum(i => patches[i].openness * behind[i])
}

fn caught(patches: [Patch], behind: [u32]) -> Int {
  require patches.size == behind.size
  claim result == let_through(patches, behind, patches.size)

  var total = 0
  for index in 0..patches.size { total += patches[index].openness * Int(behind[index]) }
  total
}

// Opening some of a sky, and closing none of it, never costs a leaf any light.
pub proof fn opening_never_darkens(before: [Patch], after: [Patch], behind: [u32], count: Size) {
  require count <= behind.size and before.size == behind.size and after.size == behind.size
  require every i in 0..behind.size { before[i].openness <= after[i].openness }
  claim let_through(before, behind, count) <= let_through(after, behind, count)

  if count > 0 { opening_never_darkens(before, after, behind, count - 1) }
}

// So clearing vines never does, either.
pub proof fn fewer_vines_close_no_patch(canopy: Canopy, fewer: Percent, more: Percent) {
  require fewer <= more
  claim every index in 0..dome.directions.size {
    Sky.under(canopy, fewer).patches[index].openness
      >= Sky.under(canopy, more).patches[index].openness
  }
}

fn share(part: Int, whole: Int) -> Light { (1000 * part + whole / 2) / whole }

// How much of the picture is blue sky, in thousandths.
pub fn Sky.open_share(self) -> Light {
  share(@patches.sum(patch => patch.openness), 100 * @patches.size)
}

// The indexes of the patches that pass more light than they did before.
pub fn Sky.brightened_since(self, before: Sky) -> List<Int> {
  require before.patches.size == @patches.size
  claim every index in 0..@patches.size {
    result.has(index) == (@patches[index].openness > before.patches[index].openness)
  }

  var found = List<Int>()
  for index, patch in @patches {
    if patch.openness > before.patches[index].openness { found.push(index) }
  }

  found
}

pub fn Sky.patch_for(self, beam: Beam) -> Patch { @patches[dome.patch_at(beam.direction)] }

// A day's sunshine, in minutes of unshaded sun. Half-shaded minutes count as halves.
pub fn Sky.sunny_minutes(self, day: Day) -> Int {
  sun.beams(day).sum(beam => @patch_for(beam).openness) * sun.minutes_per_beam / 100
}
