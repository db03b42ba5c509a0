// Words that float beside the booster. They keep their size on the screen however far the camera
// pulls back, so each painter needs the size of a `pixel` in meters.
import browser
import ../body { Pose }
import ../booster
import ../mischief { Kind }
import ../vector { Vector, xy }
import ./strokes { Pen, circle, cream, ink, label, line, mint, polygon, slab, stroke }

// A hint points at the booster until the player has tried what it suggests.
pub fn hints(pen: Pen, untried: [Kind], rocket: Pose, pixel: F64, seconds: F64) {
  for kind in untried {
    (text, point, place) = match kind {
      :poke => ("Poke my nose", xy(0.0, 3.0), xy(1.9, 2.9))
      :drag => ("Drag me", xy(-0.85, 0.3), xy(-2.6, 0.9))
      :weight => ("Tap a leg", booster.foot(:right) + xy(0.0, 0.5), xy(2.7, -1.2))
    }

    // A hint drifts only a little with the booster, so it can be read while that weaves.
    edge = xy(0.35 * rocket.position.x, rocket.position.y) + place
    line(pen, [rocket.to_world(point), edge], 1.5 * pixel, cream)
    pill(pen, text, edge, place.x.sign(), pixel, cream)
    pulse = seconds.floor_mod(1.2) / 1.2
    circle(pen, rocket.to_world(point), (5.0 + 16.0 * pulse) * pixel)
    stroke(pen, 2.5 * pixel, "rgb(255 255 255 / {(1.0 - pulse).to_fixed(2)})")
  }
}

// The bubble is on the left, unless that would take it off the screen.
pub fn speech(pen: Pen, text: Str, rocket: Pose, pixel: F64) {
  way = if rocket.position.x < -2.0 { 1.0 } else { -1.0 }
  edge = rocket.position + xy(1.5 * way, 3.0)
  mouth = rocket.to_world(xy(0.75 * way, 1.9))
  base = edge + xy(20.0 * way * pixel, 0.0)
  polygon(pen, [mouth, base + xy(-9.0 * pixel, 0.0), base + xy(9.0 * pixel, 0.0)], mint)
  pill(pen, text, edge, way, pixel, mint)
}

// The pill begins at `edge`, and runs to the left or the right from there.
fn pill(pen: Pen, text: Str, edge: Vector, way: F64, pixel: F64, color: Str) {
  size = xy(8.0 * F64(text.char_count()) + 32.0, 28.0) * pixel
  center = edge + xy(way * size.x / 2.0, 0.0)
  slab(pen, center, size, size.y / 2.0, color)
  label(pen, text, center, 14.0 * pixel, ink)
}
