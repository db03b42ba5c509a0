// Words that float beside the booster.
import browser
import ../body { Pose }
import ../booster
import ../bounds { Bounds }
import ../camera { Camera }
import ../mischief { Kind }
import ../vector { Vector, xy }
import ./covers { Covers, gap_pixels }
import ./strokes { Pen, circle, cream, ink, label, line, mint, polygon, slab, stroke }

pub fn paint(
  pen: Pen,
  camera: Camera,
  untried: [Kind],
  remark: Text?,
  rocket: Pose,
  covers: Covers,
  seconds: F64,
) {
  (shown, speech) = arranged(camera, untried, remark, rocket, covers)

  // The pills go on last, so that no line or ring crosses their words.
  for hint in shown { hint.point(pen, 1.0 / camera.pixels_per_meter, seconds) }
  for hint in shown { hint.pill.paint(pen, cream) }
  if speech is some(said) {
    polygon(pen, said.tail(), mint)
    said.pill.paint(pen, mint)
  }
}

// The bubble has first choice. Each hint then moves down until it's clear, or waits if it can't.
fn arranged(
  camera: Camera,
  untried: [Kind],
  remark: Text?,
  rocket: Pose,
  covers: Covers,
) -> (List<Hint>, Bubble?) {
  wanted = hints(camera, untried, rocket)
  speech = remark.map(text => bubble(camera, text, rocket, covers, wanted))
  var taken = covers, shown = List<Hint>()
  if speech is some(said) {
    taken.others += [said.pill.bounds(), Bounds.around(said.tail())]
  }

  for hint in wanted {
    lift = taken.lifts_for(camera, hint.pill.bounds()).filter(it => it <= 0.0).max() else continue
    pill = Pill { ..hint.pill, center: hint.pill.center + xy(0.0, lift) }
    taken.others.push(pill.bounds())
    shown.push(Hint { ..hint, pill })
  }

  (shown, speech)
}

// A hint points at the booster until the player has tried what it suggests.
data Hint { pill: Pill, target: Vector }

fn hints(camera: Camera, untried: [Kind], rocket: Pose) -> List<Hint> {
  // In the middle of a tumble they would only be in the way.
  if rocket.angle.abs() > 0.7 or rocket.position.x.abs() > 4.5 { return [] }

  untried.map(kind => {
    (text, point, place) = match kind {
      :poke => ("Poke my nose", xy(0.0, 3.0), xy(-2.0, 2.5))
      :drag => ("Drag me", xy(-0.85, 0.3), xy(-2.4, 0.5))
      :weight => ("Hang a weight", booster.foot(:left) + xy(0.0, 0.5), xy(-2.7, -1.5))
    }

    // A hint follows the booster only part of the way, so it can be read while that weaves.
    pill = Pill(camera, text, xy(0.6 * rocket.position.x, rocket.position.y) + place, -1.0)
    Hint { pill, target: rocket.to_world(point) }
  })
}

fn Hint.point(self, pen: Pen, pixel: F64, seconds: F64) {
  line(pen, [@target, @pill.center], 1.5 * pixel, cream)

  pulse = seconds.floor_mod(1.2) / 1.2
  circle(pen, @target, (5.0 + 16.0 * pulse) * pixel)
  stroke(pen, 2.5 * pixel, "rgb(255 255 255 / {(1.0 - pulse).to_fixed(2)})")
}

// It lies this `way` from the booster, and its tail ends at `tip`.
data Bubble { pill: Pill, way: F64, tip: Vector }

// The bubble is on the right, unless the booster has strayed that way or the card is there.
fn bubble(camera: Camera, text: Str, rocket: Pose, covers: Covers, wanted: [Hint]) -> Bubble {
  gap = gap_pixels / camera.pixels_per_meter
  middle = camera.to_world(xy(camera.width / 2.0, 0.0)).x
  side_card = if covers.card is some(it) and it.left > middle { covers.card } else { none }
  way = if side_card is not none or rocket.position.x > 3.5 { -1.0 } else { 1.0 }

  var start = rocket.position + xy(1.5 * way, 3.7), tip = rocket.to_world(xy(0.75 * way, 1.9))
  if side_card is some(beside) { start.x = min(start.x, beside.left - gap) }
  var pill = Pill(camera, text, start, way)

  // The hints are on the left, so there it goes over them, and its tail runs to the nose.
  highest = wanted.map(hint => hint.pill.center.y + hint.pill.size.y / 2.0 + gap).max()
  if way < 0.0 and highest is some(floor) and floor > tip.y {
    nose = rocket.to_world(xy(-0.3, 3.3))
    tip = xy(nose.x, max(nose.y, floor))
    pill.center.y = max(pill.center.y, floor + pill.size.y / 2.0)
  }

  // It moves up or down to a row that's free as far as the booster, which only a tiny window lacks.
  row = Bounds.around(pill.corners() + [xy(rocket.position.x, pill.center.y)])
  pill.center.y += (covers.lifts_for(camera, row).min_by(lift => lift.abs()) else 0.0)

  Bubble { pill, way, tip }.aimed(camera, rocket, covers)
}

// The tip slides along the hull until the tail is in the open, and sticks out enough to be seen.
// If there's no such place, it stays in the pill's own row.
fn Bubble.aimed(self, camera: Camera, rocket: Pose, covers: Covers) -> Bubble {
  heights = List.filled_by(37, tenths => 1.9 - F64(tenths) / 10.0) + [3.0]
  flanks = [@way, -@way].flat_map(side => heights.map(y => rocket.to_world(xy(0.75 * side, y))))
  halo = Pill { ..@pill, size: @pill.size + xy(20.0, 20.0) / camera.pixels_per_meter }.bounds()
  open = ([@tip] + flanks).first_where(tip => {
    tail = Bounds.around(Bubble { ..self, tip }.tail())
    not halo.has(tip) and not covers.all().any(cover => cover.overlaps(tail))
  })

  level = xy(rocket.position.x, rocket.position.y.clamp(@pill.bounds().bottom, @pill.bounds().top))
  Bubble { ..self, tip: open else level }
}

fn Bubble.tail(self) -> List<Vector> {
  root = @pill.center - xy(0.25 * @way * @pill.size.x, 0.0)

  // A tail that runs nearly level would be a hairline if its base were level too.
  is_level = (@tip.y - root.y).abs() < @pill.size.y
  spread = (if is_level { xy(0.0, 0.45) } else { xy(0.35, 0.0) }) * @pill.size.y
  [@tip, root - spread, root + spread]
}

// A pill keeps its size on the screen, however far the camera pulls back.
data Pill { text: Str, center: Vector, size: Vector }

// It runs this way from `start`, and is moved if that would take it off the screen.
fn Pill.new(camera: Camera, text: Str, start: Vector, way: F64) -> Pill {
  size = xy(8.0 * F64(text.char_count()) + 32.0, 28.0) / camera.pixels_per_meter
  (picture, room) = (camera.picture(), size.x / 2.0 + 0.1)
  x = (start.x + way * size.x / 2.0).clamp(picture.left + room, picture.right - room)
  Pill { text, center: xy(x, start.y), size }
}

fn Pill.corners(self) -> List<Vector> { [@center - @size / 2.0, @center + @size / 2.0] }
fn Pill.bounds(self) -> Bounds { Bounds.around(@corners()) }

fn Pill.paint(self, pen: Pen, color: Str) {
  slab(pen, @center, @size, @size.y / 2.0, color)
  label(pen, @text, @center, @size.y / 2.0, ink)
}
