// The race that's being run, and the leaf that's being looked up from.
import ../rules/chore { PlantId }
import ../rules/game { Game, opening_gap }
import ../rules/shape { Leaf }

pub var game = Game(opening_gap)
pub var chosen: PlantId = 2
pub var leaf = Leaf.top

pub live stand = @game.now
pub live plant = @stand.plants[@chosen]
pub live sky = @stand.sky_over(@chosen, @leaf)
pub live light = @stand.light_of(@chosen)

pub fn look_from(id: PlantId, new_leaf: Leaf = :top) {
  @chosen = id
  @leaf = new_leaf
}
