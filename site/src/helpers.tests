// What the tests share: the plants' numbers, some races, and ways to open and read the page.
import json
import test_tabs { BrowserTab, TestColor, css, open_tab, wait }
import ./rules/chore { Chore, PlantId, Rival }
import ./rules/game { Game, GapNumber, Record, opening_gap }
import ./rules/space { Vec }
import ./rules/stand { Stand }
import ./words

pub const ada = 0
pub const bo = 1
pub const cleo = 2
pub const dov = 3
pub const eli = 4
pub const faye = 5
pub const gil = 6
pub const hana = 7
pub const ivo = 8
pub const juno = 9
pub const kit = 10
pub const luz = 11

pub const keep_clear_box = "Keep it clear"

pub fn no_chores(gap: GapNumber, years: Size) -> Record {
  Record { gap, past_chores: List.filled(years, none) }
}

pub fn left_alone(gap: GapNumber, years: Size) -> Stand { Game.restore(no_chores(gap, years)).now }

// A race in the opening gap, in which the favorite is staked when it leans, and kept clear of
// vines.
pub fn race_favoring(favorite: PlantId, years: Int) -> Game {
  var game = Game(opening_gap)
  for _ in 0..years {
    plant = game.now.plants[favorite]
    needs_stake = plant.lean >= 8 and not plant.is_stout()
    chore = Chore { plant: favorite, work: if needs_stake { :stake } else { :clear_vines } }
    if game.now.refusal(chore) is none { game.tend(chore) }
    game.pass_year()
  }

  game
}

pub fn cut_for(plant: PlantId, rival: Rival) -> Chore { Chore { plant, work: :cut_back(rival) } }

// The opening gap, with six cuts for Cleo: Bo twice, and then the neighbors to the east-northeast,
// the north, the northeast and the north again. It stops before the chore of year `years`.
pub fn six_cuts(years: Size) -> Record {
  cuts: List<(Int, Rival)> = [
    (20, :plant(bo)),
    (30, :plant(bo)),
    (35, :neighbor(2)),
    (40, :neighbor(0)),
    (45, :neighbor(1)),
    (50, :neighbor(0)),
  ]

  var record = no_chores(opening_gap, years)
  for (year, rival) in cuts {
    if year < years { record.past_chores[year] = cut_for(cleo, rival) }
  }

  record
}

pub fn open_page() -> BrowserTab {
  tab = open_tab("/")
  tab.set_frame_rate(4)
  wait(500ms)
  tab
}

pub fn open_saved(record: Record) -> BrowserTab {
  tab = open_page()
  write_save(tab, record)
  tab.reload()
  wait(1s)
  tab
}

// Saves a race as another tab would, but with no counts of moves.
pub fn write_save(tab: BrowserTab, record: Record, is_heard: Bool = true) {
  write_save_text(tab, json.encode(record), is_heard: is_heard)
}

// None removes the save.
pub fn write_save_text(tab: BrowserTab, text: Str?, is_heard: Bool = true) {
  tab.store(:local, "race", text, is_heard: is_heard)
}

pub fn saved_text(tab: BrowserTab) -> Text? { tab.stored(:local, "race") }
pub fn saved_race(tab: BrowserTab) -> Record? { json.try_decode<Record>(try saved_text(tab)) }

pub fn text_of(tab: BrowserTab, selector: Str) -> Text { tab.texts(css(selector)).join(" | ") }
pub fn width_of(tab: BrowserTab, selector: Str) -> F64 { tab.bounding_box(css(selector)).width }
pub fn shown_year(tab: BrowserTab) -> Text { text_of(tab, ".year b") }
pub fn headlines(tab: BrowserTab) -> List<Text> { tab.texts(css(".bulletin p:not(.urgent)")) }
pub fn journal(tab: BrowserTab) -> List<Text> { tab.texts(css(".journal li")) }

// The chosen plant's.
pub fn shown_light(tab: BrowserTab) -> Text { tab.texts(css(".prospects b"))[0] }

// How many plants the roster marks as kept clear.
pub fn tick_count(tab: BrowserTab) -> Int { tab.count(css(".mark-kept-clear")) }

// Whether the tab says that its last move was lost.
pub fn has_notice(tab: BrowserTab) -> Bool {
  tab.is_visible("That wasn’t done, because the race had moved on in another tab.")
}

// A large, sharp screen, on which single leaves and rings can be told apart.
pub fn look_closely_at(tab: BrowserTab, id: PlantId) {
  tab.resize(1500, 1000, pixel_ratio: 2.0)
  tab.click(words.name(id))
  wait(1s)
}

// Where a round sky that's this wide should have a direction, with north at the top and east on the
// right. It checks paint/upward.stet, so it has to share nothing with that.
pub fn sky_position(width: F64, direction: Vec) -> (F64, F64) {
  middle = width / 2.0
  radius = middle - 16.0
  (middle + radius * direction.east, middle - radius * direction.north)
}

pub fn sky_color(tab: BrowserTab, direction: Vec, picture: Str = "#sky") -> TestColor {
  (x, y) = sky_position(width_of(tab, picture), direction)
  tab.color_at(css(picture), x, y)
}
