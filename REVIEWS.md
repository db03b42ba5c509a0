# Reviews

## 2027-01-09, after Land now (eaa2fa8)

One small bug, in what the help and README.md promise of baffles. I found none in Land now, the
ghost or the three rules.

### Bug: with the weight on, baffles do less than promised after a poke on deck

- **Input.** On a first visit with reduced motion, choose Glassy and the left weight, and press N.
  Two seconds after the landing, press G, so that the bare booster has a ghost with three baffles.
  Press Poke right once, and read each stopwatch when its line turns to "landing".
- **Right answer.** The ghost's wait is at most two thirds of the booster's. The help says "Even
  with the weight on, three of them cut the wait by a third or more", and README.md says that this
  holds whatever the swell and the moment of the poke. Neither makes an exception for a booster on
  deck, though the ticket that asked for it began from a still hover.
- **What it did.** The booster waited 12.0 s and the ghost 9.7 s, a cut of a fifth. With the poke
  five seconds after the landing, it was 10.6 s against 8.3 s. In simulated flights, such a poke
  broke the promise at all of 120 moments. Of the pokes that knocked a weighted booster off the
  deck, over 40% broke it on a rolling sea and about 20% on a rough one. It also fails for a second
  poke while the booster is weaving, where baffles can even lose: with the right weight, a Poke
  right half a second after the opening gives 10.6 s for a bare tank and 13.6 s for one baffle.

### For the owner to decide

- **Should a bounce count as a landing?** README.md allows a shutdown just after a poke. With three
  baffles, a poke in the last instant before the shutdown earns Dignified and Hot foot together, and
  starts the card's figures again. The card then read 10.6 s in the air and no landings spoiled, for
  a flight of about 22 s.
- **Do the smallest phones need Land now on the first screen?** It's below it at 375 by 553, 320 by
  568 and 568 by 320, and cut off at 375 by 635. All are under the sizes that README.md gives. At
  320 by 568 the card also covers the booster's nose and part of "Poke my nose".

### What I tried

- **Land now, in Chromium.** 870 presses after random keys and drags, at 2 to 20 frames a second,
  most with a pause, slow motion or a change of ghost partway. Each was down at 4.5 s. By a real
  clock it took 4.5 s, and 4.7 s with the CPU slowed six times.
- **That it lands by itself, and stays down.** 60,000 simulated flights, pestered in the air, at
  touchdown and on deck. All were down for good within 42 s. One booster, dragged three times and
  then given the weight, stood for 6 s and lit again by itself. None of 240 that were left for five
  minutes did, nor any of 1,500 that were dragged along the deck.
- **Input.** A drag let go over the panel, under the help or with a second button down; the keys
  after Land now greys out under the focus; and a capital N.
- **Saved stunts.** Two tabs, a reload, damaged or unknown entries, and full storage.
- **Layout.** 73 sizes, before and after Land now: nothing left the first screen. Three "Stunt done"
  notices with the card up, at 12 sizes. A window 100 pixels wide.
- **Not tried:** other browsers, a real phone, or listening to the sound.
