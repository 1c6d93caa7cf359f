import ../helpers { cleo, cut_for, eli, faye, kit, no_chores }

test "a quarter of the way through a year, a crown has a quarter of that year's growth" {
  game = Game.restore(no_chores(2, 1))
  start = Tableau.at(game, 0.0).figures[cleo].shape
  expect start == shape_of(game.stand_in(0).plants[cleo])
  expect Tableau.at(game, 0.25).figures[cleo].shape.radius
    .is_near(start.radius + 0.19 / 8.0, 0.0001)
}

test "a dead plant is bare when its death is news, and then rots away" {
  game = Game.restore(no_chores(2, 18))
  expect Tableau.at(game, 13.0).figures[eli].greenness == 1.0
  bare = Tableau.at(game, 14.0).figures[eli]
  expect bare.greenness == 0.0 and bare.soundness > 0.5
  expect Tableau.at(game, 18.0).figures[eli].soundness == 0.0
}

test "the scene has a cut crown in the year of the cut" {
  var game = Game.restore(no_chores(2, 12))
  uncut = Tableau.at(game, 12.0)
  game.tend(cut_for(faye, :plant(cleo)))
  expect Tableau.at(game, 12.0).figures[cleo].shape.radius.is_near(0.99, 0.0001)
  game.take_back_chore()
  game.tend(cut_for(kit, :neighbor(2)))
  expect Tableau.at(game, 12.0).neighbors[2].radius
    .is_near(uncut.neighbors[2].radius - 0.66, 0.0001)
}
