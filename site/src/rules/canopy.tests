// A plain model of what a leaf sees. It has its own geometry and its own numbers, so don't make it
// share any with the code that it checks.
import ./dome
import ./neighbor { Neighbor }
import ./plant { Plant }
import ./shape { Leaf }
import ./species { Species }
import ./stand { Stand }

data Ball { center: Vec, across: F64, deep: F64 }

// How deep a crown is for its width, and the share of the light that it passes.
table foliage(species: Species) -> (F64, F64) {
  :trumpet   => (0.4, 0.55)
  :quamwood  => (0.45, 0.45)
  :mahogany  => (0.6, 0.25)
  :sapodilla => (0.75, 0.12)
}

fn young_ball(plant: Plant) -> Ball {
  (east, north) = (F64(plant.spot.east) / 100.0, F64(plant.spot.north) / 100.0)
  (height, across) = (F64(plant.height) / 100.0, F64(plant.breadth) / 200.0)
  deep = across * foliage(plant.species).0
  kept = 1.0 - height * F64(plant.lean).to_radians().sin() / east.hypot(north)
  Ball { center: Vec { east: east * kept, north: north * kept, up: height - deep }, across, deep }
}

fn old_ball(neighbor: Neighbor) -> Ball {
  across = (18.5 - F64(neighbor.edge) / 100.0) / 2.0
  center = Vec {
    east: (18.5 - across) * neighbor.bearing.sin(),
    north: (18.5 - across) * neighbor.bearing.cos(),
    up: F64(neighbor.crown_height) / 100.0,
  }

  Ball { center, across, deep: 3.5 }
}

fn eye_on(ball: Ball, leaf: Leaf) -> Vec {
  (out, up) = (0.7 * ball.across, 0.4 * ball.deep)
  ball.center.plus(match leaf {
    :top => Vec { up: ball.deep }
    :north => Vec { north: out, up }
    :east => Vec { east: out, up }
    :south => Vec { north: -out, up }
    :west => Vec { east: -out, up }
  })
}

fn in_radii(ball: Ball, it: Vec) -> Vec {
  Vec { east: it.east / ball.across, north: it.north / ball.across, up: it.up / ball.deep }
}

// A ray passes through a ball if its nearest point to the center is inside.
fn passes_through(ball: Ball, eye: Vec, direction: Vec) -> Bool {
  (start, step) = (in_radii(ball, eye.minus(ball.center)), in_radii(ball, direction))
  steps = max(0.0, -start.dot(step) / step.dot(step))
  start.plus(step.times(steps)).length() < 1.0
}

fn share_of_light(stand: Stand, id: Int, eye: Vec, direction: Vec) -> F64 {
  at_roof = eye.plus(direction.times((24.0 - eye.up) / direction.up))
  is_under_forest = (eye.up < 24.0 and at_roof.east.hypot(at_roof.north) > 16.0)
    or stand.neighbors.any(neighbor => passes_through(old_ball(neighbor), eye, direction))
  var share = if is_under_forest { 0.02 } else { 1.0 }
  for other, plant in stand.plants {
    if other != id and plant.death is none and passes_through(young_ball(plant), eye, direction) {
      share *= foliage(plant.species).1
    }
  }

  share
}

test "early, midway and late in a race, every leaf's sky agrees with the model" {
  set_time_limit(120s)
  var stand = Stand(2)
  for year in [0, 14, 55] {
    while stand.year < year { stand = stand.next_year() }
    for id, plant in stand.plants {
      for leaf in Leaf.all {
        (sky, eye) = (stand.sky_over(id, leaf), eye_on(young_ball(plant), leaf))
        for index in id..sky.patches.size by 5 {
          patch = sky.patches[index]
          past_vine = if patch.cover is :vine { 10.0 } else { 100.0 }
          expected = past_vine * share_of_light(stand, id, eye, dome.directions[index])

          // The code rounds to a whole percent after each layer.
          expect F64(patch.openness).is_near(expected, 0.9)
        }

        expect plant.vines > 0 or sky.patches.all(patch => patch.cover is not :vine)
      }
    }
  }
}
