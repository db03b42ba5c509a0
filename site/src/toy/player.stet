// The player's deeds, and their choices about the ghost.
import ../booster { Side }
import ../current
import ../mischief { Mischief }
import ../moves { Move }
import ../pointer
import ../race { Turn }
import ../sea { Weather }
import ../tank { Baffles }
import ./clock
import ./labels
import ./land_now
import ./reactions
import ./records

// A tug lets go after this many seconds of flight.
const tug_seconds = 1.5

// Touching a paused booster sets it going, so that the touch is seen to do something.
pub fn pester(deed: Mischief) {
  if deed is not :let_go { clock.end_pause() }
  labels.mark_tried(deed)
  allow(:pester(deed))
}

pub action tug(toward: Side) {
  restart if running

  // There's one elastic, and a pointer that has it keeps it.
  if pointer.is_dragging { return }
  pester(mischief.tug(toward, current.flight.world.booster.pose.position))
  elastic = current.flight.world.tether
  end = current.flight.world.sea.seconds + tug_seconds
  await until current.flight.world.sea.seconds >= end

  // If the pointer has taken hold since, the elastic is no longer this tug's to drop.
  if current.flight.world.tether == elastic { pester(:let_go) }
}

pub fn launch() {
  if current.flight.plan.phase != :landed { return }
  clock.end_pause()
  allow(:launch)
}

pub fn fit_baffles(baffles: Baffles) { allow(:fit_baffles(baffles)) }
pub fn set_weather(weather: Weather) { allow(:set_weather(weather)) }

pub fn toggle_ghost() {
  choose(:toggle_ghost)
  records.forget_ghost()
}

pub fn fit_ghost(baffles: Baffles) { choose(:fit_ghost(baffles)) }

// Every deed and every choice goes through one of these two, as app.stet claims.

fn allow(deed: Move) {
  proved require deed is not :step

  reactions.to_deed(deed)
  land_now.call_off_for(deed)
  current.allow(deed)
}

fn choose(choice: Turn) {
  proved require choice is not :both(_)

  current.choose(choice)
  land_now.plan_again()
}
