# Reviews

## 2027-01-09, after Land now (eaa2fa8)

One small bug, in what the help and README.md promise of baffles. I found none in Land now, the
ghost or the three rules.

### Bug: with the weight on, baffles do less than promised after a poke on deck

- **Input.** On a first visit with reduced motion, choose Glassy and the left weight, and press N.
  Two seconds after the landing, press G, so that the bare booster has a ghost with three baffles.
  Press Poke right once, and read each stopwatch when its line turns to "landing".
- **Right answer.** The ghost's wait is at most two thirds of the booster's. The help says "Even
  with the weight on, three of them cut the wait by a third or more", and README.md says that this
  holds whatever the swell and the moment of the poke. Neither makes an exception for a booster on
  deck, though the ticket that asked for it began from a still hover.
- **What it did.** The booster waited 12.0 s and the ghost 9.7 s, a cut of a fifth. With the poke
  five seconds after the landing, it was 10.6 s against 8.3 s. In simulated flights, such a poke
  broke the promise at all of 120 moments. Of the pokes that knocked a weighted booster off the
  deck, over 40% broke it on a rolling sea and about 20% on a rough one. It also fails for a second
  poke while the booster is weaving, where baffles can even lose: with the right weight, a Poke
  right half a second after the opening gives 10.6 s for a bare tank and 13.6 s for one baffle.

### For the owner to decide

- **Should a bounce count as a landing?** README.md allows a shutdown just after a poke. With three
  baffles, a poke in the last instant before the shutdown earns Dignified and Hot foot together, and
  starts the card's figures again. The card then read 10.6 s in the air and no landings spoiled, for
  a flight of about 22 s.
- **Do the smallest phones need Land now on the first screen?** It's below it at 375 by 553, 320 by
  568 and 568 by 320, and cut off at 375 by 635. All are under the sizes that README.md gives. At
  320 by 568 the card also covers the booster's nose and part of "Poke my nose".

### What I tried

- **Land now, in Chromium.** 870 presses after random keys and drags, at 2 to 20 frames a second,
  most with a pause, slow motion or a change of ghost partway. Each was down at 4.5 s. By a real
  clock it took 4.5 s, and 4.7 s with the CPU slowed six times.
- **That it lands by itself, and stays down.** 60,000 simulated flights, pestered in the air, at
  touchdown and on deck. All were down for good within 42 s. One booster, dragged three times and
  then given the weight, stood for 6 s and lit again by itself. None of 240 that were left for five
  minutes did, nor any of 1,500 that were dragged along the deck.
- **Input.** A drag let go over the panel, under the help or with a second button down; the keys
  after Land now greys out under the focus; and a capital N.
- **Saved stunts.** Two tabs, a reload, damaged or unknown entries, and full storage.
- **Layout.** 73 sizes, before and after Land now: nothing left the first screen. Three "Stunt done"
  notices with the card up, at 12 sizes. A window 100 pixels wide.
- **Not tried:** other browsers, a real phone, or listening to the sound.

## 2027-01-09, a second look at the same code (beecc1d)

One small bug, in the layout of a sideways phone. The bug above is still there.

### Bug: on a sideways phone, the tool buttons hide what a hovering booster says

- **Input.** Open the page on a touch screen of 667 by 375, and tap 3 baffles at once. At "Coming
  down", tap Poke right.
- **Right answer.** "Ahh, better.", "Easy does it." and "Going around!" can be read. README.md
  supports sideways phones from 640 by 360, and the owner has twice asked to keep the bubble clear
  of other things at 844 by 390. The last ticket lets the ghost be covered, but not the bubble.
- **What it did.** The bubble lay behind Slow motion, Pause and Sound, with a letter or two showing
  between them. "Ahh, better." and "Going around!" were covered for their whole 1.8 s, and "Easy
  does it." for about its first second. On deck, "Still upright." was clear. This is the most of
  each remark's width that was hidden:

  | Screen | "Ahh, better." | "Easy does it." | "Going around!" |
  |-|-|-|-|
  | 640 by 360 | 88% | 80% | 88% |
  | 667 by 375 | 90% | 66% | 88% |
  | 844 by 390 | 60% | 16% | 62% |

  It also happens at 740 by 360, and a little at 915 by 412. I didn't see it at 932 by 430, on an
  upright phone, or at 1024 by 600 or 1280 by 800.

### For the owner to decide

- **Should the gauges have bars in a high-contrast theme?** With forced colors, all four lose their
  bars and their marks, so the swivel and the thrust aren't drawn against their limits. The figures
  and the limits in words remain, and pressed buttons still look pressed.
- **Is the help's "a third or more" meant only for a poke?** This adds to the first review's bug. In
  simulated flights on a glassy sea, moving the weight to the other leg as a landing began gave
  three baffles about four fifths of the bare tank's wait, at all of 126 moments. After a tug with
  the weight on, on a rough sea, they took as much as 97% of it.

### What I tried

- **Touch, in Chromium.** Some 1,400 random taps, flicks and drags at 844 by 390 and 390 by 844, some
  with a second finger or a cancelled touch. The elastic never stuck, the booster's middle never
  left the picture, and Land now still worked afterward. Also a long press, and turning the phone or
  opening the help in the middle of a drag.
- **Mouse and keys.** Double and triple clicks, a drag with the page's text selected, the wheel
  during a drag, a landing with the elastic still on, one tug on top of another, Caps Lock, and
  keys with Ctrl, Alt or Meta. A Russian layout's B key does nothing.
- **That it never spoils its own landing.** Over 40,000 simulated flights, after launches, pokes,
  tugs, drags and changes of the weight. 38 went around after the last deed, and in each the weight
  had been hung under half a second before the landing began, so I count those as the player's doing.
- **A held drag.** 2,000 simulated holds of 40 s, anywhere from the tail to the nose, with and without
  the weight. The booster stayed in the picture and within 19 m, and landed once it was let go.
- **Fast screens.** At 30, 144 and 360 frames a second, the card and the verdict were the same, and
  Land now took 4.5 s.
- **Sound, by measuring its output.** It sounds in flight, didn't clip, and is silent when it's
  paused, muted or landed. I still haven't listened to it.
- **Layout.** 43 sizes with the ghost on, with and without touch. With touch, the scoreboard's foot
  is cut by 4 to 18 pixels at 375 by 740, 390 by 750, 440 by 780 and 480 by 800, which I take to be
  within README.md's "about". Also the help under a light theme.
- **Not tried:** other browsers, a real phone, or a screen reader.
