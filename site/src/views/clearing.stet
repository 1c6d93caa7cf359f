// The large picture of the gap. A drag walks round it, and a click on a leaf looks up from there.
import extra/gestures
import ../paint/brush { Frame, Point }
import ../paint/camera { Camera }
import ../paint/poses
import ../paint/scene { Scene }
import ../paint/tableau { Tableau }
import ../paint/tags
import ../state/glide { glide }
import ../state/race
import ../state/replay
import ../state/sundial
import ./picture { Picture }

const radians_per_pixel = 0.006
const radians_per_key = 0.15

pub view Clearing() {
  var bearing = 0.0
  var pointers = gestures.Pointers.new()
  live year = glide(F64(race.stand.year), 220.0)
  live instant = Tableau.at(race.game, @year.value)
  live lying_down = glide(if replay.year is none { 0.0 } else { 1.0 }, 400.0)
  live place = poses.resting_place(race.game.now.plants.map(plant => plant.spot.point()))
  live pose = poses.between(
    poses.from_edge(@instant.year, @bearing),
    poses.from_ground(@instant.year, @bearing, @place),
    @lying_down.value,
  )
  live shown = Scene {
    tableau: @instant,
    pose: @pose,
    sun: sundial.direction,
    chosen: race.chosen,
    leaf: race.leaf,
  }

  fn choose_leaf(event: PointerEvent) {
    lens = Camera(@pose, Frame { width: event.width, height: event.height })
    (id, leaf) = tags.leaf_at(lens, @instant.figures, Point { x: event.x, y: event.y }) else return
    race.look_from(id, leaf)
  }

  <Picture
    id="scene"
    tabindex="0"
    aria-label="The gap. The left and right arrows walk round it."
    subject={:scene(@shown)}
    on.pointerdown={@pointers.press(event)}
    on.pointermove={
      if @pointers.move(event) is some(motion) { @bearing += motion.dx * radians_per_pixel }
    }
    on.pointerup={if @pointers.lift(event) { choose_leaf(event) }}
    on.pointercancel={@pointers.cancel(event)}
    on.keydown.left={@bearing += radians_per_key}
    on.keydown.right={@bearing -= radians_per_key}
  />
}
