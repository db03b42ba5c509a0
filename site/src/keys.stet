// The keyboard's shortcuts.
import widgets/shortcuts { Command }
import ./booster { Side }
import ./current
import ./mischief
import ./panel/help
import ./sound
import ./tank { Baffles, max_baffles }
import ./toy/clock
import ./toy/land_now
import ./toy/player

pub type Shortcut =
  | poke(Side)
  | tug(Side)
  | weight
  | baffles
  | ghost
  | ghost_baffles
  | land_now
  | launch
  | slow
  | pause
  | sound
  | help

pub const commands: List<Command<Shortcut>> = [
  Command { id: :poke(:left), label: "Poke left", keys: "left" },
  Command { id: :poke(:right), label: "Poke right", keys: "right" },
  Command { id: :tug(:left), label: "Tug left", keys: "shift+left" },
  Command { id: :tug(:right), label: "Tug right", keys: "shift+right" },
  Command { id: :weight, label: "Move the weight", keys: "w" },
  Command { id: :baffles, label: "Change the baffles", keys: "b" },
  Command { id: :ghost, label: "Ghost on or off", keys: "g" },
  Command { id: :ghost_baffles, label: "Change the ghost’s baffles", keys: "shift+g" },
  Command { id: :land_now, label: "Land now", keys: "n" },
  Command { id: :launch, label: "Launch again", keys: "l" },
  Command { id: :slow, label: "Slow motion", keys: "s" },
  Command { id: :pause, label: "Pause", keys: "p" },
  Command { id: :sound, label: "Sound", keys: "m" },
  Command { id: :help, label: "How it works", keys: "?" },
]

var listener = shortcuts.Listener()

// A key that's held down counts once.
pub fn press(event: KeyEvent) {
  shortcut = @listener.press(event, commands) else return
  if event.repeat { return }
  match shortcut {
    :poke(toward) => player.pester(mischief.nose_poke(toward))
    :tug(toward) => player.tug(toward)
    :weight => player.pester(:hang(next_leg(current.flight.world.weighted_leg())))
    :baffles => player.fit_baffles(next_baffles(current.flight.world.tank.baffles))
    :ghost => player.toggle_ghost()
    :ghost_baffles => if current.race.ghost is some(ghost) {
      player.fit_ghost(next_baffles(ghost.baffles()))
    }
    :land_now => land_now.press()
    :launch => player.launch()
    :slow => clock.toggle_slow()
    :pause => clock.toggle_pause()
    :sound => sound.toggle()
    :help => help.open()
  }
}

fn next_baffles(baffles: Baffles) -> Baffles { (baffles + 1) % (max_baffles + 1) }

fn next_leg(leg: Side?) -> Side? {
  match leg {
    none => :left
    some(:left) => :right
    some(:right) => none
  }
}
