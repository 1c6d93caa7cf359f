// The gap at one instant, which may be partway through a year, so that growth looks smooth.
import ../rules/canopy { Crown }
import ../rules/chore { PlantId }
import ../rules/game { Game }
import ../rules/shape { Shape, shape_of }
import ../rules/space { blend }
import ../rules/species { Species }
import ../rules/stand { last_year }

const years_to_rot = 5.0

// `vines`, `greenness` and `soundness` go from 0 to 1. A plant that dies loses its leaves, and then
// its trunk rots away.
pub data Figure {
  id: PlantId,
  species: Species,
  shape: Shape,
  vines: F64,
  is_staked: Bool,
  greenness: F64,
  soundness: F64,
}

pub data Tableau { year: F64, figures: List<Figure>, neighbors: List<Shape>, crowns: List<Crown> }

pub fn Tableau.at(game: Game, year: F64) -> Tableau {
  earlier = game.stand_in(year.floor().to_int_clamped(0, last_year))
  later = game.stand_in(year.ceil().to_int_clamped(0, last_year))
  share = year - year.floor()
  var figures = List<Figure>()
  for id, before in earlier.plants {
    after = later.plants[id]
    years_dead = if after.death is some(death) { max(0.0, year - F64(death.year)) } else { 0.0 }
    figures.push(Figure {
      id,
      species: before.species,
      shape: blend_shapes(shape_of(before), shape_of(after), share),
      vines: blend(F64(before.vines), F64(after.vines), share) / 100.0,
      is_staked: before.stake_years > 0,
      greenness: max(0.0, 1.0 - years_dead),
      soundness: max(0.0, 1.0 - years_dead / years_to_rot),
    })
  }

  neighbors = List.filled_by(earlier.neighbors.size, index => {
    blend_shapes(earlier.neighbors[index].shape(), later.neighbors[index].shape(), share)
  })

  Tableau { year, figures, neighbors, crowns: earlier.crowns() }
}

fn blend_shapes(from: Shape, to: Shape, share: F64) -> Shape {
  Shape {
    foot: from.foot.toward(to.foot, share),
    center: from.center.toward(to.center, share),
    radius: blend(from.radius, to.radius, share),
    half_depth: blend(from.half_depth, to.half_depth, share),
    trunk_radius: blend(from.trunk_radius, to.trunk_radius, share),
  }
}
