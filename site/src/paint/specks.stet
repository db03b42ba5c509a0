// The smoke, the spray, the sparks and the confetti.
import browser
import ../body { Pose }
import ../effects { Speck }
import ../vector { Vector, xy }
import ./strokes { Pen, cream, disc, gold, line, mint, red, slab, within }

// The smoke goes behind the booster, and all the rest in front.
pub fn smoke(pen: Pen, specks: [Speck]) {
  for speck in specks {
    if speck.stuff != :smoke { continue }
    spent = speck.age / speck.stuff.seconds
    pen.global_alpha = 0.3 * (1.0 - spent) * min(1.0, 8.0 * spent)
    disc(pen, speck.position, (0.15 + 0.6 * spent.sqrt()) * (0.7 + 0.5 * speck.variety), "#ffe9df")
  }

  pen.global_alpha = 1
}

pub fn others(pen: Pen, specks: [Speck]) {
  for speck in specks {
    pen.global_alpha = min(1.0, 3.0 * (1.0 - speck.age / speck.stuff.seconds))
    match speck.stuff {
      :smoke => continue
      :spray => disc(pen, speck.position, 0.05 + 0.1 * speck.variety, "#d6f3fb")
      :spark => line(pen, [speck.position, speck.position + speck.velocity * 0.06], 0.09, cream)
      :confetti => confetti(pen, speck)
    }
  }

  pen.global_alpha = 1
}

fn confetti(pen: Pen, speck: Speck) {
  color = [red, gold, mint, cream][(4.0 * speck.variety).to_int_clamped(0, 3)]
  turn = 20.0 * speck.variety + 7.0 * speck.age
  within(pen, Pose { position: speck.position, angle: turn }, () => {
    slab(pen, Vector {}, xy(0.26, 0.04 + 0.12 * (1.7 * turn).sin().abs()), 0.0, color)
  })
}
