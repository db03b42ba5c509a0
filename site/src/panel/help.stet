// The dialog that explains the toy.
import widgets/dialog
import widgets/shortcuts
import ../body { steps_per_second }
import ../engine { max_swivel, max_throttle, min_throttle }
import ../keys
import ../plan { calm_steps_needed, small_sway }
import ../settling { seconds_to_settle }

var is_open = false

pub fn open() { @is_open = true }

pub view Help() {
  if @is_open {
    <dialog.Dialog class="help" aria-label="How it works" on.close={@is_open = false}>
      <header>
        <h2>"How it works"</h2>
        <button autofocus on.click={@is_open = false}>"Close"</button>
      </header>
      <p>
        "Tap or swipe the booster to poke it, drag it to pull it aside, and tap a leg to hang a "
        "weight there. You never fly it. The autopilot does, by three rules."
      </p>
      <Rules/>
      <h3>"Why baffles help"</h3>
      <p>
        "The autopilot steers as if the fuel were solid. Each correction sets the fuel moving, and "
        "a moment later the fuel shoves back. Baffles are plates that soak up that wave."
      </p>
      <p>
        "After one press of a Poke button in a still hover, with the weight already hanging, three "
        "of them cut the wait by a third or more. After other pestering, baffles can save less, or "
        "even lose to a bare tank."
      </p>
      <p>
        "This is how long one press of Poke right holds off the landing, from a still hover on a "
        "rolling sea, with no weight."
      </p>
      <SettlingTimes/>
      <h3>"Race a ghost"</h3>
      <p>
        "The Ghost button starts a see-through copy of the booster with a different tank, which "
        "suffers all that you do and flies by the same rules. It starts afresh when you change "
        "either one’s baffles, and at Launch again. An arrow points to it if it leaves the "
        "picture, and its slosh is the chart’s dashed line."
      </p>
      <p>
        "Each stopwatch runs while its own engine is lit. Both go back to zero when the ghost "
        "starts, at each poke and when you move the weight, and wait while the elastic is on. Once "
        "both engines are off, the lower time wins."
      </p>
      <h3>"Land now"</h3>
      <p>
        "Land now has the booster and any ghost down within five seconds, even in slow motion. It "
        "fast-forwards the flight, so the three rules still hold, and the card and the stopwatches "
        "read as if you had waited. A poke, a drag, a tug, Launch again, or a change of the weight, "
        "the booster’s baffles or the sea calls it off. It’s greyed out while every engine is off "
        "or the elastic is on."
      </p>
      <h3>"Keys"</h3>
      <shortcuts.Sheet commands={keys.commands}/>
    </dialog.Dialog>
  }
}

view Rules() {
  <ol>
    <li>
      "It acts only through its engine, which swivels up to {max_swivel}° each way and gives "
      "{min_throttle}% to {max_throttle}% thrust."
    </li>
    <li>
      "It begins to land only after the sway has stayed within {small_sway} m/s for "
      "{calm_steps_needed} steps in a row, at {steps_per_second} steps a second. The sway is the "
      "sideways speed of the nose, the tail or the fuel, whichever is greatest."
    </li>
    <li>"It shuts down only with both feet on deck, and lights up again if one lifts."</li>
  </ol>
}

view SettlingTimes() {
  <ul class="times">
    for baffles, seconds in seconds_to_settle key baffles {
      <li>
        <span>{baffles.with_noun("baffle", "baffles")}</span>
        <span class="bar" style.width="{(60.0 * seconds / seconds_to_settle[0]).round()}%"></span>
        <b>"{seconds.to_fixed(1)} s"</b>
      </li>
    }
  </ul>
}
