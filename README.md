# The Booster That Won't Tip

This is a toy for space fans who'd like to pester a landing rocket without having to fly it. The
booster hovers over a rocking barge and tries to land, while you poke it, drag it aside or hang a
weight from its leg. Its autopilot balances on one swiveling flame, and the fuel in its glass tank
sloshes against every correction. You can add baffles, the plates that calm a tank, and race a ghost
with a different tank to see what they're worth.

The toy is one web page, with no server behind it. It's written in Stet, whose pages are
experimental, and it has been tried only in Chromium.

## Run it, and have a first race

You need Stet, and Node 22.15 or later. Run this in the project's folder:

    stet run --watch

1. Open http://127.0.0.1:8080. The booster has just been poked, and is weaving with a bare tank.
2. Within five seconds, press **G**. A ghost with three baffles appears. If you were too late,
   reload the page and try again.
3. Press **N**, for Land now. Both are down within five seconds, and the scoreboard says that the
   ghost wins, by 10 to 13 seconds of flight.

The margin depends on when you pressed G. If your system asks for reduced motion, the page waits
for you at the poke, and the same two keys always give this:

    Booster   0 baffles   landed   23.3 s
    Ghost     3 baffles   landed   11.2 s
            Ghost wins by 12.1 s

The ⓘ button explains the toy and lists its keys. These commands check it and publish it:

    stet prove --thorough             # proves the claims
    stet test --thorough --scripts    # runs the tests, which need Chromium and Python
    stet release                      # writes the site to site/dist

## What's proved, and what's only tested

The compiler proves that the autopilot keeps three rules, whatever the player does.

1. It acts only through its engine, within the swivel and thrust limits that the gauges show.
2. It begins to land only after the sway has stayed small for two seconds.
3. It shuts down only with both feet on deck.

It also proves that the ghost keeps the same rules and never changes the booster's flight, that the
verdict never goes to the one whose engine burned longer by the stopwatches, and that the three
rules still hold during Land now.

Those proofs rely on geometry and physics that are only tested, such as where a foot is and how hard
the fuel pushes. It's also only tested that the booster lands at all, that Land now has it down
within five seconds, and that baffles are worth what the help says. So are the gestures, the
picture, the words and the layout. Nobody has listened to the sound.

The rest of this page has the full rules, and says exactly where each proof stops.

## The full rules

SPEC.md, the brief, gives the autopilot's three rules. The choices that it left open are here too,
each under its subject.

A *step* is 1/120 of a second of flight. A *deed* is a poke, a pull on the elastic or letting it go,
a launch, or a choice of weight, baffles or sea. The *race* is the booster with its ghost, if any.

### The autopilot

**1. The autopilot acts only through its engine, within the limits shown.**

- *Proved:* a step changes the world just as the physics would, given the engine's setting and
  nothing else of the autopilot's (flight.stet). The nozzle is never more than 20° to either side,
  and the thrust is from 30% to 100% when it's lit and 0 when it isn't, whatever it's ordered to do
  (engine.stet). The engine's force has just that angle and that strength, at the nozzle's pivot.
  A step puts no load on the hull but those of the engine, the air, the sea, the barge, the fuel,
  the weight and the elastic. The air can't tell how the booster leans or where it is, and only
  ever slows a turn. The sea does nothing while the hull's four floats are out of it, and nor does
  the barge while the hull's corners are above its deck, apart from a grip that it has only
  while both feet are down (world.stet). Within a step, the engine has no say in anything but the
  hull. The sea and the barge move the same whatever the booster does, and the barge stays at its
  anchor. No step drops the elastic or the weight, or changes the baffles or the weather
  (flight.stet, world.stet).
- *Only tested:* how hard each of those but the engine pushes, and how a load and gravity become
  motion. So it's tests that rule out a hidden hand in the fuel, the weight, the elastic, or the sea
  or the deck on contact. In generated worlds, they account for every change in the hull's speed and
  spin, and see that the fuel can't tell which way is up (laws.tests).

**2. It begins to land only after the sway has stayed small for 240 steps in a row,** which is two
seconds. The sway is the greatest of the nose's sideways speed, the tail's, and the fuel's speed
across its tank. It's small up to 0.35 m/s. It's sideways only, so a rise or a fall doesn't start
the count again, and a landing can begin while the booster is dropping at 4 m/s. A landing also
waits until the booster is hovering over the pad, so you can hold it off by keeping it aside.

- *Proved:* it waits for those 240 steps in any run of steps and of the player's deeds, in any order
  (moves.stet), and the sway is small exactly when all three speeds are (world.stet). Once the count
  is full, the landing begins exactly when the booster is within 0.8 m of its hover point, both
  across and up. It's called off exactly when the booster's center is 2.4 m or more from the middle
  of the pad, or it tilts 0.4 radians (23°) or more from the deck, or the sway passes 1.5 m/s while
  neither foot is down (flight.stet).
- *Only tested:* working out the speed of a point of the hull, and of the fuel; and that the
  steering keeps the booster up until the landing begins, and then brings it down.

**3. It shuts down only with both feet on deck.** A foot counts from 2 cm above the deck to 50 cm
into it, since the deck gives, and only between the deck's ends. The engine doesn't wait for the
booster to be still. So just after a poke it can *bounce*: shut down, and light again within a
second.

- *Proved:* the engine is never off unless both feet are in that strip, whatever the player does, so
  it lights again in the very step that one lifts. It shuts down only during a landing, and only
  within the pad and that tilt. There it does so at just the 19th step in a row with both feet down.
  It then stays off until a foot lifts or a launch has been asked for (flight.stet, world.stet).
- *Only tested:* working out where a foot is from the booster's and the barge's poses; that a
  landing gets both feet down and keeps them there; and that a launch is used only once, so that it
  doesn't undo the next landing.

### Pestering

- **Poke it** with a tap, or flick it with a swipe. The arrow keys poke its nose. A poke misses once
  the booster is 17 m away. The page opens just after a poke.
- **Drag it** aside on an elastic, or give it a tug with Shift and an arrow. There's one elastic, so
  a tug does nothing while the pointer is dragging. The elastic goes slack before it would drag the
  booster much further than a poke can reach.
- **Hang a weight** by tapping a leg, or press W.
- **Add baffles** with their buttons, or press B. There are also three seas, slow motion and sound.
- **Choosing what's already chosen,** whether it's the weight, the baffles or the sea, is no change.
  It restarts nothing, and doesn't call off Land now.
- **The view** pulls back to follow a tumble, which can carry the booster several times as far as a
  poke can reach. During a drag it widens only to keep the booster in sight, and doesn't narrow
  until you let go. The elastic's knob stays under the pointer, so if the view moves, the pull moves
  with it.

### The sea and the deck

- Nothing can destroy the booster. Hard flicks can tumble it into the sea, where it floats, rights
  itself and flies back.
- The barge is solid below what's drawn, so that nothing is trapped under it. A booster in the sea
  can therefore lean on a slope that isn't in the picture.
- A landed booster slides a little as the deck rocks, but keeps its place unless it's pushed.

### Landings and stunts

- Any shutdown is a landing, even a bounce. So a poke in a landing's last instant can earn that
  landing's stunts and Hot foot together, and start the card's figures again.
- There are eight stunts, which the browser remembers. It remembers nothing else.

### Pauses

The Pause button, or P, starts or ends a pause. The page opens paused for someone who asks for
reduced motion. Only these also end one:

- A poke or a flick, even one that misses.
- A tug, unless the pointer is dragging, or any move of the pointer during a drag.
- Any choice of weight, even the one that's already chosen.
- Launch again, or L, once the booster has landed.
- Land now, or N, unless it's greyed out or already pressed.

So a pause outlasts a change of the sea, the ghost, either tank's baffles, slow motion or the sound.
It also outlasts letting go of a drag that's too slow to be a flick, and a move of the view under a
pointer that keeps still.

### What baffles are worth

The *wait* is the time from a poke until the landing begins. These figures are only for **one press
of a Poke button in a still hover.**

- **With no weight,** the wait is about 19 seconds with a bare tank, and about 7 with three baffles.
  The help's four timings are for Poke right on a rolling sea.
- **With the weight already hanging,** it's about 20 against 10. The swell and the moment of the
  poke shift those two, but a bare tank takes at most 30 seconds, any baffles beat it, and three
  take at most two thirds of its time. One baffle more doesn't always help.

**After other pestering, baffles can save less, or even lose.** With the weight on, a poke on deck
can give 12.1 seconds with none and 9.8 with three. A second poke during a weave can give 10.6 with
none and 13.6 with one.

### The ghost

The ghost is a second, see-through booster with its own tank and its own autopilot, which suffers
all that you do to the first. It's off when the page opens, and the Ghost button or G turns it on.

- **It starts** as an exact copy of the booster, with three baffles if the booster has none, and
  otherwise none. Its own buttons, or Shift+G, then give it 0 to 3. It starts afresh as a copy,
  keeping its own baffles, whenever either tank's baffles change, and at Launch again, which
  launches both.
- **When it's turned off,** it forgets its baffles and its line in the chart, and Shift+G does
  nothing until it's back.
- **Each deed reaches both** at the same step. A poke strikes the same point of each, with the same
  direction and speed, and misses whichever is over 17 m away. Both elastics run to the one knob,
  and the weight hangs on the same leg. The two share the sea and the barge, and pass through each
  other. A press on the ghost is a press on whatever is behind it.
- **The booster alone** has the view, the gauges, the headline, the card, the remarks, the sound,
  the stunts, the smoke, the spray and the sparks. The chart has the ghost's slosh as a dashed line,
  which goes on with a jump when the ghost starts afresh. An arrow at the edge points to a ghost
  whose middle is out of the picture.
- **Each has a stopwatch,** which counts the steps in which its engine is lit, and shows the nearest
  tenth of a second, as the card does. Both go back to zero when the ghost starts, at each poke,
  even a miss, and at each change of the weight, and they stay at zero while the elastic is on. A
  change of sea doesn't reset them.
- **The verdict** shows while both engines are off, unless both stopwatches read 0.0. The lower
  reading wins, by the difference of the two that are shown, and equal ones are a dead heat.

**The ghost keeps all three rules, never changes the booster's flight, and races fairly.**

- *Proved:* the ghost starts as a copy in all but its baffles, at just the times given above. From
  then on it changes only by the same steps and deeds as the booster, so all that's proved here of a
  step or a deed is true of it too. Rule 2 holds for it over any run of a race, counting the
  booster's calm steps up to the copy. Each step and deed does to the booster exactly what it would
  with no ghost, and turning the ghost on or off or choosing its baffles does nothing to it. With
  the same baffles the two are identical, and so are their stopwatches. They always have the same
  sea, barge, elastic and weighted leg (race.stet). The stopwatches count and reset as given above,
  and the verdict comes just when it should, by their readings. It never goes to the one whose
  engine burned longer (race.stet, score.stet). All this supposes that no stopwatch overflows, which
  would take 19 million years.
- *Only tested:* the scoreboard's words, the ghost's picture, its arrow and its line in the chart;
  and that the view, the gauges, the card, the remarks, the stunts and the pointer go by the booster
  alone. Since the view aims a drag, that includes a scene whose size the ghost doesn't change.

### Land now

Land now, or N, is a fast-forward. The autopilot may not skip its wait for calm (rule 2), so the
flight stays just as it would have been, and the clock runs faster until every engine is off.

- **It takes at most 4.5 seconds** by a watch, in slow motion too, which stays as it's set. The
  waiting gets a third of that and the coming down two thirds, and the clock never runs slower than
  usual. With the ghost on, that's for both. A pause doesn't count toward the time, but time in a
  hidden tab does.
- **The card, the stopwatches and the stunts** go by the flight's own time, so they read as they
  would have without a press. The confetti, the smoke and the remarks keep their usual pace.
- **The button looks pressed** until every engine is off, and pressing it again does nothing, even
  in a pause. It's greyed out, and N does nothing, while every engine is off or the elastic is on.
- **It's called off** by a poke, even a miss, a drag, a tug, Launch again, or a change of the
  weight, the booster's baffles or the sea. Turning the ghost on or off, or changing its baffles,
  neither calls it off nor gives it more time.
- **A bounce doesn't end it.** The button is greyed out for that moment, and the real landing still
  comes in time.

**Land now keeps all three rules, and has the booster down within five seconds.** A press starts a
*hurry*, which works out how many steps the flight has left and gives the page a timetable for them.
The three rules are proved to hold in a hurry. The five seconds are only partly proved.

- *Proved of the press:* it does nothing to the race or to slow motion. It ends a pause and starts a
  hurry, unless one is under way, every engine is off or the elastic is on. Then it does neither
  (toy/land_now.stet).
- *Proved of a hurry:* it has only ordinary steps. If the race would end by itself within 299
  seconds, they run just to a shutdown after which every engine stays off for a second. They're all
  due once the hurry has been told that 4.5 seconds have passed. Its rule for being called off is
  that a poke, a pull or a launch always does it, and any other deed exactly if it changes something
  (hurry.stet).
- *Checked by the compiler:* every deed and every choice about the ghost goes through the two
  functions that call off a hurry or plan it again, apart from aiming a drag (app.stet).
- *Only tested:* **that the booster lands by itself at all,** and then stays down. In some 49,000
  random flights it always landed within 40 seconds. One that took over 300 would miss the five
  seconds, and be hurried again until it was down.
- *Only tested, too:* **that the page keeps to the timetable.** It has to time the hurry from the
  press, leave out pauses, take the steps that are due, and call it off by that rule. Tests alone
  also cover the new timetable after a change of ghost, that nothing speeds up without a press,
  that you get to watch the descent, and the button's look.

### Screens

At these sizes, the swivel, the thrust, the calm steps, Land now, the Ghost button and the whole
scoreboard share the first screen with the booster and the buttons. The rest of the panel scrolls.
The sizes are the page's own, in CSS pixels, without the browser's bars.

| Screen | Width | Height |
|-|-|-|
| An upright phone | 360 to 390 | 740 or more |
| | 391 to 440 | 780 or more |
| | 441 to 480 | 800 or more |
| A sideways phone | 640 or more | 360 to 480 |
| A tablet or a window | 481 to 879 | 630 or more |
| | 880 or more | 560 or more |

Upright, Land now is beside the first two gauges, so it shows even at 360 by 640. A phone that's
smaller than the sizes in the table may need a scroll for Land now, and its card may touch the
booster.

- **The scoreboard** is always in the panel, so it covers nothing. Its verdict is as large as the
  headline in a window that's over 896 by 480.
- **The landing card** keeps clear of the deck and of a booster on the pad. It's on the water in a
  large scene, at the side of a short one, and otherwise in the sky. Except on an upright phone, a
  scene that's nearly square can be short of room by up to about 40 pixels.
- **"Stunt done"** covers no button and never the card. It's at the foot of the panel, or on a small
  screen on the water.
- **In a high-contrast theme,** the gauges, the help's bars and the chart take the theme's colors.
  The chart's lines are then solid for the swivel, dotted for the slosh and dashed for the ghost.
  The picture keeps its own colors.

### Labels and remarks

Three labels suggest a poke, a drag and a weight, and each goes once you've tried that. The
booster's remarks are in a speech bubble. On every screen in the table, all three labels show when
the page opens, and each label and remark that's showing can be read whole.

- **Both keep clear** of the title, the tools, their tooltips, the card, "Stunt done" and the
  ghost's arrow.
- **The bubble** moves up or down to do that, and to stay in the picture. It goes to the booster's
  left when the card is at the side. If its tail can't reach the hull without passing under one of
  those things, it stops short, in line with the booster. A remark lasts 1.8 seconds, so it may be
  gone by the verdict.
- **The labels** move down to do that, and to keep clear of the bubble and of each other. One that
  has no room below waits until it has. They all wait while the booster is tumbling or far aside.

## How the rest is checked

**The player and the page can't get around the rules.**

- *Proved:* no deed of the player's changes the plan or the engine, or puts the hull, the fuel, the
  barge or the waves anywhere else. None but a poke changes the hull's speed or spin, and a poke
  misses a booster that's more than 17 m away (flight.stet, world.stet). No step or deed of the
  flight ever panics (moves.stet). Each of the three functions that change the page's race makes
  exactly one step, one deed or one choice about the ghost (current.stet). When a drag is aimed
  again for a new view, the hand goes to the point that the view has at the pointer's pixel. That
  does nothing else to the race, and nothing at all unless the pointer is dragging (pointer.stet).
  That it's done for each frame, with the view that's drawn, is only tested.
- *Checked by the compiler:* no other file can change that race or call a fourth function that does,
  the page never starts a second race or a flight of its own, only its clock takes steps, the clock
  does no deeds, the drawing does none but that aiming, and neither makes a choice about the ghost
  (package.stet, app.stet, toy/clock.stet, stage.stet).
- *Where that stops:* nothing would stop a task in current.stet itself from putting back an earlier
  race, so keep that file as it is. That the page does just the deeds that the player asks for is
  only tested, in part by flying a twin beside it (current.tests).

The claims share the code's geometry: turning a vector, and finding a point of a body and its speed.
The prover can't follow sines and cosines, so those are tested against geometry of the tests' own
(ruler.tests). The claims about the page's state rest on Stet's experimental model of a page. No
rule is left to a check at run time.

**Also only tested:** that the booster recovers and lands within 90 seconds once it's left alone,
which is tried on generated pestering; that after one poke it lands at its first try, with or
without the weight, and then keeps its place; what baffles are worth (settling.tests); that each
stunt can be done; that a held drag can't carry the booster away; and the gestures, keys, gauges and
drawing, including the flame's angle and the knob's place, which the page's tests read back. Nobody
has listened to the sound. A test only shows that the browser accepts it.

**The layout is only tested,** and with one font.

- The first screen is tried at 25 common sizes, at the corners of each range under "Screens", and at
  some sizes within them (layout.tests).
- The bubble and the labels are placed for about 1,500 drawn moments at each of those 25 sizes
  (notes/placing.tests). They're also read back from the canvas beside the title, the tools, a
  tooltip and the card (legibility.tests), but not beside "Stunt done" or the ghost's arrow.
- test/forced_colors.py checks in screenshots that every bar, track and mark shows in Chromium's own
  dark and light high-contrast themes, and checks the chart's key by its styles. No system's real
  theme has been tried.

## The code

The page is in site/src, and each file's tests are in a .tests file of the same name. These files
hold the rules, and have no vars or views:

| Files | What they hold |
|-|-|
| engine, plan, flight, moves | The three rules, and their claims |
| race, score | The ghost beside the booster, the stopwatches and the verdict, with their claims |
| hurry | Land now's forecast and timetable, and what calls it off, with their claims |
| readings, guidance | What the autopilot knows, and how it steers |
| world, body, vector, booster, tank, weight, tether, barge, sea | The physics, with its claims in world |
| camera, bounds | The view, and how it's fitted to the screen |
| notes/ | Where the labels and the speech bubble go |
| gesture, mischief, effects, trace, logbook, stunts, settling, remarks, words | The rest of the toy's logic |

These hold the page's state, and show it:

| Files | What they hold |
|-|-|
| app | The whole page, and the claims about who may take a step, do a deed or make a choice |
| current | The race |
| toy/clock, toy/land_now | Pauses, slow motion and the taking of steps, and the hurry that's under way |
| toy/player, toy/reactions | The player's deeds and choices, and how the page answers a deed or a step |
| toy/speech, toy/labels, toy/smoke, toy/viewpoint | The remark, the labels, the smoke and the view, as they are now |
| toy/records | The card's logbook and the chart's trace |
| pointer, keys, sound, trophies | The input, the sound and the saved stunts |
| stage, paint/ | The canvas |
| panel/ | The gauges, the scoreboard, the buttons, the card and the help, each with its style sheet |

site/layouts.css says which layouts there are, when each applies, and what their figures add up.
site/style.css has the colors and the styles that the whole page shares.

These tests and helpers have no file of code beside them:

| Files | What they hold |
|-|-|
| pestering, laws, holding | The referee of the three rules, the laws of motion, and a drag that's held |
| layout, legibility, straying | The first screen, the words in the picture, and a ghost that leaves it |
| visitor, canvas | Helpers that play the page and read it back |
| flying, flight.fakes, scenes, ruler | Helpers that set up flights and worlds, and the tests' own geometry |

The spec functions, the figures in claims, the referee, the ruler, laws.tests and the tests' models
of the clock and the view look like copies of the code. Keep them apart from it, so that one slip
can't change both.

The page uses Stet's look, icons, dialog, toasts, tooltips and shortcuts. It leaves out
extra/gestures, which is for panning and pinching a picture: here a press means a poke, a drag or a
weight according to which part of a moving booster it lands on. It leaves out extra/data_table
too: the scoreboard is two fixed lines with nothing to sort or search, and on a phone it has no room
for a table's header or cards.
