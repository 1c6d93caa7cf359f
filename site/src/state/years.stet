// The years that run by themselves, and the one button that starts and pauses them.
import ../rules/chore { PlantId }
import ./race

const time_per_year = 450ms
const time_locked = 1s

// The plant for whose sake the years last stopped.
pub var stopped_for: PlantId? = none

pub live are_running = run.running
pub live is_button_locked = lock_button.running
live will_starve = race.outlook is some(:dies(:shade))

// Passes one year after another, until the chosen plant dies, has a new trouble or is about to
// starve. The first year always passes, so that the player can go on from a stop.
action run() {
  skip if running

  var is_first_year = true
  loop {
    (known, was_alive) = (copy race.troubles, race.plant.is_alive())
    if not race.pass_year(is_move: is_first_year) or race.game.now.is_over() { return }
    is_first_year = false
    if race.plant.is_alive() != was_alive or race.troubles.any(it => not known.has(it)) { break }
    if @will_starve { break }
    await sleep(time_per_year)

    // Another plant may have been chosen meanwhile.
    if @will_starve { break }
  }

  @stopped_for = race.chosen
  lock_button()
}

fn start() {
  if @is_button_locked { return }
  forget_why_stopped()
  run()
}

// For any control but Pause. The player has turned to something else, so no click is on its way.
pub fn stop() {
  run.stop()
  forget_why_stopped()
}

// For Pause, and for another tab's move. A click may be chasing either of those.
pub fn stop_and_lock_button() {
  if @are_running { lock_button() }
  stop()
}

// A late click on Pause can't be told from a wish to go on, so the years won't start during this.
action lock_button() {
  restart if running

  await sleep(time_locked)
}

// The page says who the years stopped for until the player has answered that.
pub fn forget_why_stopped() { @stopped_for = none }

type Device = pointer | keyboard

// What each press of the button does. The years can stop while it's held down, so a press goes by
// how things stood when it began: on Pause it stops them at once, and its click does nothing more.
pub helper button_presses() {
  // The presses that began on Pause or on the locked button, and haven't yet brought their click.
  var spent = Set<Device>()

  pub fn pointer_down(event: PointerEvent) {
    if event.button == 0 { begin_press(:pointer) }
  }

  // A key that's held is one press.
  pub fn key_down(event: KeyEvent) {
    if event.key is not "Enter" | " " { return }
    if event.repeat { event.prevent_default() } else { begin_press(:keyboard) }
  }

  fn begin_press(device: Device) {
    if @are_running { stop_and_lock_button() }
    if @is_button_locked { @spent.add(device) } else { @spent.swap_remove(device) }
  }

  // A screen reader may click with no press before it.
  pub fn click(event: PointerEvent) {
    device: Device = if event.click_count > 0 { :pointer } else { :keyboard }
    if @spent.has(device) {
      @spent.swap_remove(device)
    } else if @are_running {
      stop_and_lock_button()
    } else {
      start()
    }
  }
}
