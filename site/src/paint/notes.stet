// Words that float beside the booster.
import browser
import ../body { Pose }
import ../booster
import ../camera { Camera, Frame }
import ../mischief { Kind }
import ../vector { Vector, xy }
import ./strokes { Pen, circle, cream, ink, label, line, mint, polygon, slab, stroke }

// A hint points at the booster until the player has tried what it suggests.
pub fn hints(pen: Pen, camera: Camera, untried: [Kind], rocket: Pose, seconds: F64) {
  // In the middle of a tumble they would only be in the way.
  if rocket.angle.abs() > 0.7 or rocket.position.x.abs() > 4.5 { return }

  pixel = 1.0 / camera.pixels_per_meter
  for kind in untried {
    (text, point, place) = match kind {
      :poke => ("Poke my nose", xy(0.0, 3.0), xy(-2.0, 2.5))
      :drag => ("Drag me", xy(-0.85, 0.3), xy(-2.4, 0.5))
      :weight => ("Hang a weight", booster.foot(:left) + xy(0.0, 0.5), xy(-2.7, -1.5))
    }

    // A hint follows the booster only part of the way, so it can be read while that weaves.
    pill = Pill(camera, text, xy(0.6 * rocket.position.x, rocket.position.y) + place, -1.0)
    line(pen, [rocket.to_world(point), pill.center], 1.5 * pixel, cream)
    pill.paint(pen, cream)

    pulse = seconds.floor_mod(1.2) / 1.2
    circle(pen, rocket.to_world(point), (5.0 + 16.0 * pulse) * pixel)
    stroke(pen, 2.5 * pixel, "rgb(255 255 255 / {(1.0 - pulse).to_fixed(2)})")
  }
}

// `card` is the part of the world that the landing card hides.
pub fn speech(pen: Pen, camera: Camera, text: Str, rocket: Pose, card: Frame?) {
  (pill, way) = bubble(camera, text, rocket, card)
  root = pill.center - xy(0.25 * way * pill.size.x, 0.0)
  spread = xy(0.35 * pill.size.y, 0.0)
  polygon(pen, [rocket.to_world(xy(0.75 * way, 1.9)), root - spread, root + spread], mint)
  pill.paint(pen, mint)
}

// The bubble is on the right, unless the booster has strayed that way or the card is there.
fn bubble(camera: Camera, text: Str, rocket: Pose, card: Frame?) -> (Pill, F64) {
  pixel = 1.0 / camera.pixels_per_meter
  middle = camera.to_world(xy(camera.width / 2.0, 0.0)).x
  if card is some(beside) and beside.left > middle {
    // On this side it has to clear the hint about the nose.
    start = rocket.position + xy(-1.5, max(3.7, 2.5 + 30.0 * pixel))
    return (Pill(camera, text, xy(min(start.x, beside.left - 4.0 * pixel), start.y), -1.0), -1.0)
  }

  way = if rocket.position.x > 3.5 { -1.0 } else { 1.0 }
  var pill = Pill(camera, text, rocket.position + xy(1.5 * way, 3.7), way)
  if card is some(above) and above.bottom > rocket.position.y {
    pill.center.y = min(pill.center.y, above.bottom - pill.size.y / 2.0 - 4.0 * pixel)
  }

  (pill, way)
}

// A pill keeps its size on the screen, however far the camera pulls back.
data Pill { text: Str, center: Vector, size: Vector }

// It runs this way from `start`, and is moved if that would take it off the screen.
fn Pill.new(camera: Camera, text: Str, start: Vector, way: F64) -> Pill {
  size = xy(8.0 * F64(text.char_count()) + 32.0, 28.0) / camera.pixels_per_meter
  (frame, room) = (camera.visible(), size.x / 2.0 + 0.1)
  x = (start.x + way * size.x / 2.0).clamp(frame.left + room, frame.right - room)
  Pill { text, center: xy(x, start.y), size }
}

fn Pill.paint(self, pen: Pen, color: Str) {
  slab(pen, @center, @size, @size.y / 2.0, color)
  label(pen, @text, @center, @size.y / 2.0, ink)
}
