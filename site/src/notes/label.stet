// A label points at the booster until the player has tried what it suggests.
import ../body { Pose }
import ../booster
import ../camera { Camera }
import ../mischief { Kind }
import ../vector { Vector, xy }
import ./pill { Pill }

// Past this many radians of lean or meters aside, the labels would only be in the way.
const steepest_lean = 0.7
const furthest_aside = 4.5

// A label follows the booster only this share of the way across, so it can be read in a weave.
const share_followed = 0.6

pub data Label { pill: Pill, target: Vector }

// Where the labels would go if nothing were in their way, which is on the booster's left.
pub fn wanted(camera: Camera, untried: [Kind], rocket: Pose) -> List<Label> {
  if rocket.angle.abs() > steepest_lean or rocket.position.x.abs() > furthest_aside { return [] }

  anchor = xy(share_followed * rocket.position.x, rocket.position.y)
  untried.map(kind => {
    // The target is in the booster's coordinates, and the pill's right end is from the anchor.
    (text, target, right_end) = match kind {
      :poke => ("Poke my nose", xy(0.0, 3.0), xy(-2.0, 2.5))
      :drag => ("Drag me", xy(-0.85, 0.3), xy(-2.4, 0.5))
      :weight => ("Hang a weight", booster.foot(:left) + xy(0.0, 0.5), xy(-2.7, -1.5))
    }

    var pill = Pill(camera, text, anchor + right_end, :left)
    pill.keep_between_sides(camera)
    Label { pill, target: rocket.to_world(target) }
  })
}
