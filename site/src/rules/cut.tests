import json
import ../helpers { ada, bo, cleo, cut_for, kit, left_alone, luz, no_chores, six_cuts }
import ./game { Game, Record }

test "a cut takes a third of one plant's breadth, and every sky follows" {
  before = left_alone(2, 20)
  after = before.tended(cut_for(cleo, :plant(bo)))
  var expected = copy before.plants
  expect expected[bo].breadth == 1055
  expected[bo].breadth = 704
  expect after.plants == expected and after.neighbors == before.neighbors
  expect (before.light_of(cleo), after.light_of(cleo)) == (140, 191)
  expect (before.light_of(luz), after.light_of(luz)) == (90, 130)
  grown = after.next_year().plants[bo]
  expect (grown.height, grown.breadth) == (1187, 743)
}

test "a neighbor goes back 2 m or to where it began, and then creeps on" {
  (year, setback) = each((12, 132), (40, 200))
  before = left_alone(2, year)
  after = before.tended(cut_for(kit, :neighbor(2)))
  var expected = copy before.neighbors
  expected[2].edge += setback
  expect after.neighbors == expected and after.plants == before.plants
  expect (expected[2].edge == Stand(2).neighbors[2].edge) == (year == 12)
  expect after.next_year().neighbors[2].edge == expected[2].edge - 11
}

test "only another living crown can be cut, and only if that gives more light" {
  stand = left_alone(2, 20)
  expect not stand.plants[ada].is_alive()
  useless: List<Rival> = [:plant(cleo), :plant(ada), :plant(luz), :neighbor(-1), :neighbor(11)]
  for rival in useless {
    expect stand.refusal(cut_for(cleo, rival)) == :gives_no_light
  }

  expect stand.refusal(cut_for(ada, :plant(bo))) == :dead
  expect Stand(2).refusal(cut_for(cleo, :neighbor(0))) == :gives_no_light
}

test "a crown that was cut is spared for ten years, whoever it shades" {
  game = Game.restore(six_cuts(50))
  expect game.stand_in(21).refusal(cut_for(luz, :plant(bo))) == :cut_lately(20)
  expect game.stand_in(29).refusal(cut_for(cleo, :plant(bo))) == :cut_lately(20)
  expect game.stand_in(31).refusal(cut_for(cleo, :plant(bo))) == :cut_lately(30)
  expect game.stand_in(49).refusal(cut_for(cleo, :neighbor(0))) == :cut_lately(40)
  expect game.now.refusal(cut_for(cleo, :neighbor(0))) is none
}

test "a plant in the roof is spared, and that's the reason given even if it was just cut" {
  var game = Game.restore(no_chores(2, 52))
  game.tend(cut_for(cleo, :plant(kit)))
  for _ in 0..3 { game.pass_year() }
  expect game.now.refusal(cut_for(cleo, :plant(kit))) == :in_roof
}

test "six cuts win the opening gap for Cleo, and there's no seventh" {
  set_time_limit(120s)
  game = Game.restore(json.decode<Record>(json.encode(six_cuts(80))))
  expect [20, 30, 35, 40, 45, 50].map(year => game.stand_in(year).light_of(cleo))
    == [191, 182, 232, 294, 415, 691]
  expect [19, 20, 21, 49, 50].map(year => cuts_left(game.stand_in(year))) == [6, 5, 5, 1, 0]
  expect game.stand_in(51).refusal(cut_for(cleo, :neighbor(3))) == :no_cuts_left
  winner = game.now.plants[cleo]
  expect game.now.leader() == cleo
  expect (winner.height, winner.breadth, winner.rings.size) == (3193, 1536, 85)
}

test "taking a cut back returns it, and so does catching up with a tab that took it back" {
  var game = Game.restore(no_chores(2, 20))
  before = copy game
  game.tend(cut_for(cleo, :plant(bo)))
  if each(false, true) { game.take_back_chore() } else { game.catch_up(no_chores(2, 20)) }
  expect game == before
}

test "an edited save is followed only up to a cut that breaks a rule" {
  set_time_limit(120s)
  (year, rival): (Int, Rival) =
    each((51, :neighbor(3)), (29, :plant(bo)), (5, :neighbor(Int.max_value())), (5, :plant(cleo)))
  var record = six_cuts(55)
  record.past_chores[year] = cut_for(cleo, rival)
  expect Game.restore(record).record() == six_cuts(year)
}

test "the offers are best first, and the two that tie are clockwise from north" {
  found = offers(left_alone(2, 20), cleo).map(offer => (offer.rival, offer.light))
  expect found[..5] == [
    (:plant(bo), 191),
    (:neighbor(2), 150),
    (:neighbor(4), 146),
    (:neighbor(3), 144),
    (:neighbor(9), 144),
  ]
  expect found.size == 11 and found[10] == (:neighbor(5), 141)
  expect offers(Stand(2), cleo).is_empty()
}

// Plants come before neighbors.
fn place_in_tie(rival: Rival) -> Int {
  match rival {
    :plant(id) => id
    :neighbor(index) => 12 + index
  }
}

test "each plant's offers are in order, and each is refused for its reason or keeps its promise" {
  set_time_limit(120s)
  stand = Game.restore(six_cuts(each(12, 29, 49))).now
  var mixed_ties = 0
  for id, plant in stand.plants {
    if not plant.is_alive() { continue }
    found = offers(stand, id)
    expect found == found.sorted_by(offer => (-Int(offer.light), place_in_tie(offer.rival)))
    for index, offer in found {
      chore = cut_for(id, offer.rival)
      expect stand.refusal(chore) == offer.protection
      if offer.protection is none { expect stand.tended(chore).light_of(id) == offer.light }
      if offer.rival is :plant(_)
          and found[index..].any(it => it.rival is :neighbor(_) and it.light == offer.light) {
        mixed_ties += 1
      }
    }
  }

  expect mixed_ties > 0
}
