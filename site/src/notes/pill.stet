// The rounded shape that a label or a remark is written on.
import ../booster { Side }
import ../bounds { Bounds }
import ../camera { Camera }
import ../vector { Vector, xy }

// A pill keeps its size on the screen, however far the camera pulls back.
const letter_pixels = 8.0
const end_pixels = 16.0
const height_pixels = 28.0

// It keeps this many meters from the sides of the picture.
const side_room = 0.1

pub data Pill { text: Str, center: Vector, size: Vector }

// It runs from `start` toward this side.
pub fn Pill.new(camera: Camera, text: Str, start: Vector, toward: Side) -> Pill {
  width_pixels = letter_pixels * F64(text.char_count()) + 2.0 * end_pixels
  size = xy(width_pixels, height_pixels) / camera.pixels_per_meter
  Pill { text, center: xy(start.x + toward.sign * size.x / 2.0, start.y), size }
}

pub fn Pill.keep_between_sides(edit self, camera: Camera) {
  (picture, room) = (camera.picture(), @size.x / 2.0 + side_room)
  @center.x = @center.x.clamp(picture.left + room, picture.right - room)
}

pub fn Pill.corners(self) -> List<Vector> { [@center - @size / 2.0, @center + @size / 2.0] }
pub fn Pill.bounds(self) -> Bounds { Bounds.around(@corners()) }
