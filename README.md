# The Booster That Won't Tip

A toy rocket hovers over a rocking barge and tries to land, and you get in its way. Its autopilot
balances on one swiveling flame, and the fuel in its glass tank sloshes against every correction.

- **Poke it** with a tap, or flick it with a swipe. The arrow keys poke its nose.
- **Drag it** aside on an elastic. Shift and an arrow give it a tug.
- **Hang a weight** by tapping a leg, or press W.
- **Add baffles** to calm the tank, or press B. With none, one poke holds off the landing for about
  19 seconds, and with three for about 7. That's with no weight on. Hang the weight and poke it,
  and the wait is about 12 to 16 seconds with any tank, and a third baffle can even lengthen it.

There are also three seas, slow motion, sound, and eight stunts, which the browser remembers. The
ⓘ button explains the rules and lists the keys.

    stet run --watch    # serves it at http://127.0.0.1:8080, and needs Node 22.15 or later
    stet prove --thorough
    stet test --thorough --scripts    # the page's tests need Chromium
    stet release        # writes the site to site/dist

It's written in Stet, whose pages are experimental. It has been tried only in Chromium.

## The rules, and what's proved

1. **The autopilot acts only through its engine, within the limits shown.** It's proved that a step
   changes the world just as the physics would, given the engine's setting and nothing else of the
   autopilot's (flight.stet). It's proved that the nozzle is never more than 20° to either side,
   and that the thrust is from 30% to 100% when it's lit and 0 when it isn't, whatever it's ordered
   to do (engine.stet). That the physics turns that setting into the right force is only tested.
2. **It begins to land only after the sway has stayed small for 240 steps in a row,** which is two
   seconds. That's proved for every history of readings (plan.stet), and each step is proved to
   count the world's own sway (flight.stet). The sway is the sideways speed of the nose, the tail or
   the fuel, whichever is greatest, and it's small up to 0.35 m/s. Measuring it is only tested.
3. **It shuts down only with both feet on deck.** It's proved that the engine is never off unless
   both feet are found to be on deck, whatever the player does, so it lights again in the very step
   that one lifts (flight.stet). A foot counts from 2 cm above the deck to 50 cm into it, since the
   deck gives. Finding where the feet are is only tested.

It's also proved that a step of the flight never panics.

**Only tested:** that the booster recovers and lands once it's left alone, which is tried on
generated pestering; that baffles shorten the weaving; that each stunt can be done; and the
gestures, keys, gauges and drawing, which the page's tests read back. Nobody has listened to the
sound. A test only shows that the browser accepts it.

## Choices that the brief left open

- A landing also waits until the booster is hovering over the pad, so you can hold it off by
  keeping it aside. It's called off if the sway passes 1.5 m/s before a foot is down, or if the
  booster leaves the pad or tilts too far from the deck.
- Nothing can destroy the booster. Hard flicks can tumble it into the sea, where it floats, rights
  itself and flies back.
- A poke misses once the booster is 17 m away, so that it can't be batted out of sight.
- The page opens just after a poke. It opens paused for someone who asks for reduced motion.

## The code

It's all in site/src. These files have no vars or views:

| Files | What they hold |
|-|-|
| engine, plan, flight | The three rules, and their claims |
| readings, guidance | What the autopilot knows, and how it steers |
| world, body, vector, booster, tank, weight, tether, barge, sea | The physics |
| gesture, mischief, camera, effects, trace, logbook, stunts, settling, remarks, words | The rest of the toy's logic |

toy.stet has the page's state and clock, and pointer, keys, sound and trophies each have a little
more. stage.stet and paint/ draw the canvas, and panel/ has the gauges and buttons.

The page uses Stet's look, icons, dialog, toasts, tooltips and shortcuts. It leaves out
extra/gestures, which is for panning and pinching a picture: here a press means a poke, a drag or a
weight according to which part of a moving booster it lands on.
