import ../helpers { eli, faye, hana, ivo, no_chores, race_favoring }
import ./chore { PlantId, Rival }
import ./plant { Spot }

type Offset = Int where -700 <= it <= 700

type Move =
  | clear(PlantId)
  | stake(PlantId)
  | transplant(PlantId, Offset, Offset)
  | cut(PlantId, Rival)
  | take_back
  | tick(PlantId)
  | untick(PlantId)
  | wait

fn play(edit game: Game, move: Move) {
  match move {
    :clear(plant) => game.tend(Chore { plant, work: :clear_vines })
    :stake(plant) => game.tend(Chore { plant, work: :stake })
    :transplant(plant, east, north) =>
      game.tend(Chore { plant, work: :transplant(Spot { east, north }) })
    :cut(plant, rival) => game.tend(Chore { plant, work: :cut_back(rival) })
    :take_back => game.take_back_chore()
    :tick(plant) => game.tick(plant)
    :untick(plant) => game.untick(plant)
    :wait => game.pass_year()
  }
}

test "any game comes back the same from its saved record" (gap: GapNumber, moves: [Move; 8]) {
  set_time_limit(120s)
  var game = Game(gap)
  for move in moves {
    before = copy game
    play(edit game, move) catch _ { expect game == before }
  }

  expect Game.restore(json.decode<Record>(json.encode(game.record()))) == game
}

test "taking back a chore frees the year for another" {
  var game = Game(1)
  game.pass_year()
  before = copy game
  play(edit game, :transplant(0, 0, 0))
  game.take_back_chore()
  expect game == before
  play(edit game, :stake(1))
}

test "a record is followed up to its first impossible chore" {
  stake = Chore { plant: 0, work: :stake }
  game = Game.restore(Record { gap: 1, past_chores: [stake, none, stake, none] })
  expect game.now.year == 2 and game.now.chore_done is none
}

test "a game catches up with a record that's ahead, behind, or of another race" {
  stake = Chore { plant: 0, work: :stake }
  var game = Game.restore(Record { gap: 1, past_chores: [none], chore: stake })
  record = each(
    Record { gap: 1, past_chores: [none, none, stake] },
    Record { gap: 1, past_chores: [none] },
    Record { gap: 1 },
    Record { gap: 1, past_chores: [stake, none] },
    Record { gap: 5, past_chores: [none, none] },
    Record { gap: 1, past_chores: [none], chore: stake, ticked: Set.of([3]) },
    Record { gap: 2, past_chores: [none, none], ticked: Set.of([4, 7]) },
  )
  game.catch_up(record)
  expect game.record() == record and game == Game.restore(record)
}

// A save holds only the chores, so any change to growth or weather rewrites people's saved races.
// These figures are what the first release grew, and weren't worked out by hand.
test "an old save still grows into the same race, and years after the last are ignored" {
  set_time_limit(120s)
  stake = `{"plant":1,"work":"stake"}`
  transplant = `{"plant":11,"work":{"transplant":{"east":0,"north":20}}}`
  var record =
    json.decode<Record>(`{"gap":7,"past_chores":[` + stake + ",null," + transplant + `]}`)
  record.past_chores.grow_by(90, none)
  game = Game.restore(record)
  expect game.record().past_chores == record.past_chores[..80]
  expect game.now.plants.map(it => it.height)
    == [1091, 501, 1581, 511, 486, 1425, 707, 1917, 515, 2895, 1093, 552]
  expect game.now.plants.map(it => it.breadth)
    == [527, 256, 1022, 375, 285, 1185, 418, 1134, 314, 1724, 807, 407]
  expect game.now.plants.map(it => it.rings.size)
    == [70, 21, 34, 50, 17, 34, 70, 84, 16, 86, 78, 10]
}

test "a whole race lasts eighty years, and each living trunk gains a ring in every one" {
  var game = Game(3)
  for _ in 0..85 { game.pass_year() }
  expect game.now.year == 80
  expect play(edit game, :stake(0)) fails Refusal.race_over
  for year in 0..80 {
    for id, plant in game.stand_in(year + 1).plants {
      gained = plant.rings.size - game.stand_in(year).plants[id].rings.size
      expect gained == (if plant.is_alive() { 1 } else { 0 })
    }
  }
}

test "in the opening gap, any seedling but a trumpet tree can be tended to a win" {
  set_time_limit(180s)
  for favorite, plant in Stand(opening_gap).plants {
    if plant.species != :trumpet { expect race_favoring(favorite, 80).now.leader() == favorite }
  }
}

fn clearing_of(plant: PlantId) -> Chore? { Chore { plant, work: :clear_vines } }

// In the opening gap, Hana starts with vines, and others find Eli, Ivo and Faye in years 1, 2
// and 3.
test "a tick waits for next year if the chore is done, even if that's then taken back" {
  var game = Game(opening_gap)
  play(edit game, :stake(0))
  game.tick(hana)
  expect game.now.chore_done?.work == :stake and game.now.plants[hana].vines == 25
  game.take_back_chore()
  expect game.now.chore_done is none
  game.pass_year()
  expect game.now.chore_done == clearing_of(hana)
  expect play(edit game, :stake(0)) fails Refusal.already_tended
}

test "ticked plants that all have vines are cleared one a year, in the roster's order" {
  var game = Game.restore(no_chores(opening_gap, 3))
  play(edit game, :stake(0))
  for id in [ivo, eli, hana, faye] { game.tick(id) }
  for id in [eli, faye, hana, ivo] {
    game.pass_year()
    expect game.now.chore_done == clearing_of(id)
  }
}

test "a clearing that's taken back isn't done again by another plant's tick, but is by its own" {
  var game = Game(opening_gap)
  game.tick(hana)
  game.take_back_chore()
  game.tick(faye)
  game.untick(faye)
  game.untick(hana)
  expect game.now.chore_done is none
  game.tick(hana)
  expect game.now.chore_done == clearing_of(hana)
}

test "a dead plant's vines don't hold up a living one's" {
  var game = Game.restore(Record { ..no_chores(opening_gap, 13), ticked: Set.of([eli, hana]) })
  game.pass_year()
  expect not game.now.plants[eli].is_alive() and game.now.plants[eli].vines > 0
  expect game.now.chore_done == clearing_of(hana)
  expect game.is_kept_clear(hana) and not game.is_kept_clear(eli)
}

// This plays the ticks by hand, on a game that never hears of them.
test "ticks do just what a player would who pressed Clear vines" (
  gap: GapNumber,
  first_ticks: [Bool; 12],
  moves: [Move; 8],
) {
  set_time_limit(120s)
  var game = Game(gap), by_hand = Game(gap), ticks = [false; 12]
  var script = List<Move>()
  for id, is_ticked in first_ticks {
    if is_ticked { script.push(:tick(id)) }
  }

  for move in script + [:wait] + moves + [:wait] {
    play(edit game, move) catch _ {}
    match move {
      :tick(id) => {
        ticks[id] = true
        play(edit by_hand, :clear(id)) catch _ {}
      }
      :untick(id) => ticks[id] = false
      :wait => {
        by_hand.pass_year()
        for id, is_ticked in ticks {
          if is_ticked {
            play(edit by_hand, :clear(id)) catch _ {}
          }
        }
      }
      else => play(edit by_hand, move) catch _ {}
    }

    expect game.now == by_hand.now and game.journal() == by_hand.journal()
  }
}
