// Where the speech bubble goes.
import ../body { Pose }
import ../booster { Side }
import ../bounds { Bounds }
import ../camera { Camera }
import ../vector { Vector, xy }
import ./covers { Covers, gap_in }
import ./label { Label }
import ./pill { Pill }

// A booster that's more than this many meters to the right leaves too little room on that side.
const strayed_right = 3.5

// A bubble on the right begins this far from the booster's center, however the booster leans.
const usual_start = xy(1.5, 3.7)

// A tail can end at these places on the hull, which are in the booster's coordinates. The first
// choice is the shoulder, on either side.
const shoulder = xy(0.75, 1.9)
const left_of_nose = xy(-0.3, 3.3)

// The other heights to try run down from the shoulder to the fins, and the last is the nose cone's.
const tenths_to_fins = 36
const nose_cone_height = 3.0

const tip_heights =
  List.filled_by(tenths_to_fins + 1, tenths => shoulder.y - F64(tenths) / 10.0) + [nose_cone_height]

// A tail has to stick out this far to be seen.
const least_tail_pixels = 10.0

// Half of a tail's base, as a share of the pill's height.
const level_base = xy(0.35, 0.0)
const upright_base = xy(0.0, 0.45)

// It lies on this side of the booster, and its tail ends at `tip`.
pub data Bubble { pill: Pill, side: Side, tip: Vector }

// Each rule starts from where the last one left the bubble, so where two clash, the later one wins.
pub fn Bubble.new(
  camera: Camera,
  text: Str,
  rocket: Pose,
  covers: Covers,
  labels: [Label],
) -> Bubble {
  side_card = covers.side_card(camera)
  is_right_taken = side_card is not none or rocket.position.x > strayed_right
  var bubble = Bubble.beside(camera, text, rocket, if is_right_taken { :left } else { :right })

  // These two move the pill across.
  if side_card is some(card) { bubble.keep_left_of(card, camera) }
  bubble.pill.keep_between_sides(camera)

  // These two move it up or down.
  if bubble.side == :left { bubble.rise_above(labels, camera, rocket) }
  bubble.move_to_free_row(covers, camera, rocket)

  // This moves only the tail.
  bubble.aim_tail(covers, camera, rocket)
  bubble
}

fn Bubble.beside(camera: Camera, text: Str, rocket: Pose, side: Side) -> Bubble {
  start = rocket.position + xy(usual_start.x * side.sign, usual_start.y)
  tip = rocket.to_world(xy(shoulder.x * side.sign, shoulder.y))
  Bubble { pill: Pill(camera, text, start, side), side, tip }
}

fn Bubble.keep_left_of(edit self, card: Bounds, camera: Camera) {
  @pill.center.x = min(@pill.center.x, card.left - gap_in(camera) - @pill.size.x / 2.0)
}

// If the labels reach above the tail's tip, the bubble goes over them and points at the nose.
fn Bubble.rise_above(edit self, labels: [Label], camera: Camera, rocket: Pose) {
  floor = labels.map(label => label.pill.bounds().top + gap_in(camera)).max() else return
  if floor > @tip.y {
    nose = rocket.to_world(left_of_nose)
    @tip = xy(nose.x, max(nose.y, floor))
    @pill.center.y = max(@pill.center.y, floor + @pill.size.y / 2.0)
  }
}

// It takes the nearest row that's in the picture and free of covers as far as the booster. Only a
// tiny window has none, and there it stays put.
fn Bubble.move_to_free_row(edit self, covers: Covers, camera: Camera, rocket: Pose) {
  row = Bounds.around(@pill.corners() + [xy(rocket.position.x, @pill.center.y)])
  @pill.center.y += (covers.lifts_for(camera, row).min_by(lift => lift.abs()) else 0.0)
}

// The tip takes the first place at which the tail can be seen: where it is, then along the near
// side of the hull, and then along the far side. If there's none, it stops short in the pill's row.
fn Bubble.aim_tail(edit self, covers: Covers, camera: Camera, rocket: Pose) {
  along_hull = [@side.sign, -@side.sign].flat_map(
    sign => tip_heights.map(y => rocket.to_world(xy(shoulder.x * sign, y)))
  )

  margins = xy(least_tail_pixels, least_tail_pixels) * 2.0 / camera.pixels_per_meter
  too_near = Pill { ..@pill, size: @pill.size + margins }.bounds()
  in_the_open = ([@tip] + along_hull).first_where(tip => {
    tail = Bounds.around(Bubble { ..self, tip }.tail())
    not too_near.has(tip) and not covers.all().any(cover => cover.overlaps(tail))
  })

  row = @pill.bounds()
  @tip = in_the_open else xy(rocket.position.x, rocket.position.y.clamp(row.bottom, row.top))
}

// The tail's three corners. Its base is under the half of the pill that's nearer the booster.
pub fn Bubble.tail(self) -> List<Vector> {
  root = @pill.center - xy(@side.sign * @pill.size.x / 4.0, 0.0)

  // A tail that runs nearly level would be a hairline if its base were level too.
  is_level = (@tip.y - root.y).abs() < @pill.size.y
  spread = (if is_level { upright_base } else { level_base }) * @pill.size.y
  [@tip, root - spread, root + spread]
}
