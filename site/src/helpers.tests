import json
import test_tabs { BrowserTab, TestColor, css, open_tab, wait }
import ./rules/chore { Chore, PlantId, Rival }
import ./rules/game { Game, GapNumber, Record, opening_gap }
import ./rules/space { Vec }
import ./words

pub fn open_page() -> BrowserTab {
  tab = open_tab("/")
  tab.set_frame_rate(4)
  wait(500ms)
  tab
}

pub fn text_of(tab: BrowserTab, selector: Str) -> Text { tab.texts(css(selector)).join(" | ") }

// Where the upward view should have a direction, with north at the top and east on the right.
pub fn sky_position(tab: BrowserTab, direction: Vec) -> (F64, F64) {
  middle = tab.bounding_box(css("#sky")).width / 2.0
  radius = middle - 16.0
  (middle + radius * direction.east, middle - radius * direction.north)
}

pub fn sky_color(tab: BrowserTab, direction: Vec, layer: Str = "#sky") -> TestColor {
  (x, y) = sky_position(tab, direction)
  tab.color_at(css(layer), x, y)
}

pub fn open_saved(record: Record) -> BrowserTab {
  tab = open_page()
  tab.store(:local, "race", json.encode(record))
  tab.reload()
  wait(1s)
  tab
}

pub fn saved_race(tab: BrowserTab) -> Record? {
  json.try_decode<Record>(try tab.stored(:local, "race"))
}

// A large, sharp screen, on which single leaves and rings can be told apart.
pub fn look_closely_at(tab: BrowserTab, id: PlantId) {
  tab.resize(1500, 1000, pixel_ratio: 2.0)
  tab.click(words.name(id))
  wait(1s)
}

pub fn untended(gap: GapNumber, years: Size) -> Record {
  Record { gap, past_chores: List.filled(years, none) }
}

// A race in the opening gap, in which the favorite is staked when it leans, and kept clear of
// vines.
pub fn race_favoring(favorite: PlantId, years: Int) -> Game {
  var game = Game(opening_gap)
  for _ in 0..years {
    plant = game.now.plants[favorite]
    needs_stake = plant.lean >= 8 and not plant.is_stout()
    chore = Chore { plant: favorite, work: if needs_stake { :stake } else { :clear_vines } }
    if game.now.refusal(chore) is none { game.tend(chore) }
    game.pass_year()
  }

  game
}

pub fn cut_for(plant: PlantId, rival: Rival) -> Chore { Chore { plant, work: :cut_back(rival) } }

// The opening gap, with six cuts for Cleo: Bo twice, and then the neighbors to the east-northeast,
// the north, the northeast and the north again. It stops before the chore of year `years`.
pub fn six_cuts(years: Size) -> Record {
  cuts: List<(Int, Rival)> = [
    (20, :plant(1)), (30, :plant(1)), (35, :neighbor(2)), (40, :neighbor(0)), (45, :neighbor(1)),
    (50, :neighbor(0)),
  ]

  var record = untended(opening_gap, years)
  for (year, rival) in cuts {
    if year < years { record.past_chores[year] = cut_for(2, rival) }
  }

  record
}
