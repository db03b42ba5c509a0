// The things that the player pesters the booster with.
import browser
import ../body { Pose }
import ../booster
import ../tether { Tether }
import ../vector { Vector, xy }
import ../weight { Weight, cord_length, radius }
import ./strokes { Pen, circle, cream, disc, gold, ink, lettering, line, polygon, stroke, within }

pub const hook_radius = 0.16
pub const weight_outline = [xy(-0.3, 0.3), xy(0.3, 0.3), xy(0.5, -radius), xy(-0.5, -radius)]

// The two ends of the weight's cord, and how the weight hangs from it.
pub fn rigging(hanging: Weight, rocket: Pose) -> (List<Vector>, Pose) {
  foot = rocket.to_world(booster.foot(hanging.side) + xy(0.0, 0.12))
  cord = foot - hanging.bob.position

  // It lines up with its cord as that goes taut, and otherwise it sits level.
  tautness = ((cord.length() - cord_length + 0.1) / 0.2).clamp(0.0, 1.0)
  pose = Pose { position: hanging.bob.position, angle: tautness * (-cord.x).atan2(cord.y.abs()) }
  ([foot, pose.to_world(xy(0.0, radius + 0.15))], pose)
}

pub fn weight(pen: Pen, hanging: Weight, rocket: Pose) {
  (cord, pose) = rigging(hanging, rocket)
  line(pen, cord, 0.06, cream)
  within(pen, pose, () => {
    circle(pen, xy(0.0, radius), 0.15)
    stroke(pen, 0.08, ink)
    polygon(pen, weight_outline, "#4b4870")
    stroke(pen, 0.06, ink)
    lettering(pen, "OOF", xy(0.0, -0.07), 0.28, cream)
  })
}

// The elastic gets thinner as it stretches.
pub fn tether(pen: Pen, elastic: Tether, rocket: Pose) {
  hook = rocket.to_world(elastic.point)
  width = 0.05 + 0.2 / (1.0 + (elastic.hand - hook).length())
  line(pen, [hook, elastic.hand], width + 0.07, ink)
  line(pen, [hook, elastic.hand], width, gold)
  knob(pen, hook, hook_radius, gold)
  knob(pen, elastic.hand, 0.3, cream)
}

fn knob(pen: Pen, center: Vector, size: F64, color: Str) {
  disc(pen, center, size, color)
  stroke(pen, 0.06, ink)
}
