// Notes that point at the booster, until the player has tried what they suggest.
import browser
import ../body { Pose }
import ../booster
import ../mischief { Kind }
import ../vector { Vector, xy }
import ./strokes { Pen, circle, cream, ink, label, line, slab, stroke }

// The notes keep their size on the screen, so they need the size of a pixel in meters.
pub fn paint(pen: Pen, untried: [Kind], rocket: Pose, pixel: F64, seconds: F64) {
  for kind in untried {
    (text, point, place) = match kind {
      :poke => ("Poke my nose", xy(0.0, 3.0), xy(1.9, 2.9))
      :drag => ("Drag me", xy(-0.85, 0.3), xy(-2.6, 0.9))
      :weight => ("Tap a leg", booster.foot(:right) + xy(0.0, 0.5), xy(2.7, -1.2))
    }

    // A note drifts only a little with the booster, so it can be read while that weaves.
    edge = xy(0.35 * rocket.position.x, rocket.position.y) + place
    note(pen, text, rocket.to_world(point), edge, place.x.sign(), pixel)
    pulse = seconds.floor_mod(1.2) / 1.2
    circle(pen, rocket.to_world(point), (5.0 + 16.0 * pulse) * pixel)
    stroke(pen, 2.5 * pixel, "rgb(255 255 255 / {(1.0 - pulse).to_fixed(2)})")
  }
}

// The note begins at `edge`, and runs to the left or the right from there.
fn note(pen: Pen, text: Str, target: Vector, edge: Vector, way: F64, pixel: F64) {
  size = xy(8.4 * F64(text.size) + 28.0, 28.0) * pixel
  center = edge + xy(way * size.x / 2.0, 0.0)
  line(pen, [target, center], 1.5 * pixel, "rgb(255 244 220 / 0.75)")
  slab(pen, center, size, size.y / 2.0, cream)
  label(pen, text, center, 14.0 * pixel, ink)
}
