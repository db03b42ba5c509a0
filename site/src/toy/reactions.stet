// The remarks, sounds, sparks, confetti and stunts with which the page answers what happens.
import ../current
import ../logbook { Event }
import ../moves { Move }
import ../remarks
import ../sound
import ../stunts { Stunt }
import ../trophies
import ./records
import ./smoke
import ./speech

// Call this once the step has been taken and recorded.
internal fn to_step(event: Event?) {
  if event is some(news) { speech.say(remarks.on_event(news)) }
  if event == :landed {
    smoke.add_confetti(current.flight.world.barge.pose.position)
    sound.fanfare()
  }

  if current.flight.world.has_wet_foot() { speech.say(remarks.on_wet_foot) }
  for stunt in Stunt.all {
    if stunt.is_done(current.flight, records.logbook, event) { trophies.award(stunt) }
  }
}

// Call this before the deed is done, since it goes by what the deed will change.
internal fn to_deed(deed: Move) {
  world = current.flight.world
  match deed {
    :pester(:poke(_, _)) if not world.is_in_reach() => speech.say(remarks.on_miss)
    :pester(:poke(point, _)) => {
      smoke.add_sparks(world.booster.pose.to_world(point))
      sound.tink()
    }
    :pester(:hang(some(leg))) if world.weighted_leg() != leg => {
      speech.say(remarks.on_weight)
      sound.clunk()
    }
    :fit_baffles(baffles) => if remarks.on_baffles(world.tank.baffles, baffles) is some(text) {
      speech.say(text)
    }
    else => {}
  }
}
