// Which part of the world is on the screen.
import ./body { Particle }
import ./bounds { Bounds }
import ./vector { Vector, xy }

// The part of the world that has to be in sight, whatever the shape of the screen.
pub data View { bounds: Bounds }

pub const home = View { bounds: Bounds { left: -7.5, right: 7.5, bottom: -2.0, top: 13.0 } }

// This leaves room around the booster's center for the whole of it, whichever way it points.
const margin = 4.8

// This is just enough to the side of one that's leaning against the elastic.
const dragged_margin = 3.3

// Widens or narrows the view a little, toward one that holds both the barge and the booster.
pub fn View.following(self, booster: Particle, seconds: F64, is_dragged: Bool = false) -> View {
  // In a drag, a move of the view moves the hand, which moves the booster, which moves the view. So
  // that this comes to rest, the view then gives no more than it must, and never narrows.
  (least, side_margin) = if is_dragged { (@bounds, dragged_margin) } else { (home.bounds, margin) }

  // The view takes a moment to catch up, so it aims at where the booster is going.
  ahead = booster.position + booster.velocity * 0.33
  wanted = Bounds {
    left: min(least.left, ahead.x - side_margin),
    right: max(least.right, ahead.x + side_margin),
    bottom: min(least.bottom, ahead.y - margin / 2.0),
    top: max(least.top, ahead.y + margin),
  }

  View { bounds: @bounds + (wanted - @bounds) * (1.0 - (-3.0 * seconds).exp()) }
}

// A view that's been fitted to a screen. `origin` is the pixel at which the world's origin falls.
pub data Camera { origin: Vector, pixels_per_meter: F64, width: F64, height: F64 }

// Room that's left over goes to the sides or to the sky, so the sea stays at the bottom.
pub fn Camera.new(view: View, width: F64, height: F64) -> Camera {
  Bounds { left, right, bottom, top } = view.bounds
  scale = max(1.0, min(width / (right - left), height / (top - bottom)))
  origin = xy(width / 2.0 - scale * (left + right) / 2.0, height + scale * bottom)
  Camera { origin, pixels_per_meter: scale, width, height }
}

pub fn Camera.to_world(self, pixel: Vector) -> Vector {
  xy(pixel.x - @origin.x, @origin.y - pixel.y) / @pixels_per_meter
}

// All that the canvas shows, which is the view and whatever room was left over.
pub fn Camera.picture(self) -> Bounds {
  (top_left, bottom_right) = (@to_world(Vector {}), @to_world(xy(@width, @height)))
  Bounds { left: top_left.x, right: bottom_right.x, bottom: bottom_right.y, top: top_left.y }
}

// `degrees` run clockwise from pointing right, as they do in CSS.
pub data Arrow { pixel: Vector, degrees: F64 }

// An arrow's middle is this many pixels in from the edge, so that all of it shows.
const arrow_inset = 18.0

// The arrow at the nearest edge that points to this place, if that's out of the picture.
pub fn Camera.arrow_to(self, place: Vector) -> Arrow? {
  target = @origin + xy(place.x, -place.y) * @pixels_per_meter
  if 0.0 <= target.x <= @width and 0.0 <= target.y <= @height { return none }
  pixel = xy(
    min(max(target.x, arrow_inset), @width - arrow_inset),
    min(max(target.y, arrow_inset), @height - arrow_inset),
  )

  way = target - pixel
  Arrow { pixel, degrees: way.y.atan2(way.x).to_degrees() }
}
