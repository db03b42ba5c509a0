// The sunset and the sea.
import browser
import ../bounds { Bounds }
import ../sea { Sea }
import ../vector { Vector, xy }
import ./strokes { Pen, disc, glow, scatter, slab, trace }

const horizon = 2.7
const sun = xy(-6.2, 3.5)

pub fn sky(pen: Pen, picture: Bounds, seconds: F64) {
  wash = pen.create_linear_gradient(0, horizon, 0, 17)
  wash.add_color_stop(0, "#ffc98a")
  wash.add_color_stop(0.14, "#f58f7c")
  wash.add_color_stop(0.36, "#9a5590")
  wash.add_color_stop(0.62, "#40346f")
  wash.add_color_stop(1, "#171636")
  pen.fill_style = wash
  pen.fill_rect(
    picture.left,
    picture.bottom,
    picture.right - picture.left,
    picture.top - picture.bottom,
  )

  stars(pen, seconds)
  glow(pen, sun, 7.0, "255 214 150", 0.55)
  disc(pen, sun, 1.7, "#fff0c4")
  for index in 0..9 { cloud(pen, index, seconds) }
}

fn stars(pen: Pen, seconds: F64) {
  for index in 0..170 {
    at = xy(scatter(index) * 64.0 - 32.0, 8.0 + scatter(index + 500) * 20.0)
    twinkle = 0.7 + 0.3 * (seconds * 1.5 + F64(index)).sin()
    pen.global_alpha = min(1.0, (at.y - 8.0) / 4.0) * twinkle
    disc(pen, at, 0.02 + 0.035 * scatter(index + 900), "#fff4dc")
  }

  pen.global_alpha = 1
}

fn cloud(pen: Pen, index: Int, seconds: F64) {
  drift = F64(index) * 8.0 + seconds * (0.08 + 0.1 * scatter(index + 40))
  at = xy(drift.floor_mod(72.0) - 36.0, 4.2 + 4.2 * scatter(index + 23))
  width = 3.0 + 3.0 * scatter(index + 60)
  color = "rgb(255 205 190 / 0.2)"
  slab(pen, at, xy(width, 0.36), 0.18, color)
  slab(pen, at + xy(width * 0.22, 0.36), xy(width * 0.55, 0.36), 0.18, color)
}

// The water behind the barge, in bands that get darker and rougher as they come nearer.
pub fn far_sea(pen: Pen, picture: Bounds, sea: Sea) {
  for index, color in ["#b8739a", "#80609b", "#545192", "#374583"] {
    nearness = F64(index)
    level = horizon - 0.2 * nearness * (nearness + 1.0) / 1.2
    stretch = 4.0 - 0.8 * nearness
    water(pen, picture, x => level + 0.2 * nearness * sea.height_at(x * stretch + 9.0 * nearness))
    pen.fill_style = color
    pen.fill()
  }

  for index in 0..11 { glitter(pen, index, sea.seconds) }
}

fn glitter(pen: Pen, index: Int, seconds: F64) {
  depth = F64(index)
  shimmer = (seconds * 1.3 + depth * 2.4).sin()
  at = xy(sun.x + 0.5 * shimmer * scatter(index + 7), horizon - 0.1 - 0.19 * depth)
  color = "rgb(255 228 175 / {(0.8 - 0.06 * depth).to_fixed(2)})"
  slab(pen, at, xy(2.6 - 0.12 * depth + 0.6 * shimmer, 0.06), 0.03, color)
}

// The water that the barge floats in. Whatever is under it shows through.
pub fn near_sea(pen: Pen, picture: Bounds, sea: Sea) {
  depths = pen.create_linear_gradient(0, 0.6, 0, -3)
  depths.add_color_stop(0, "rgb(32 92 140 / 0.84)")
  depths.add_color_stop(1, "rgb(16 28 68 / 0.9)")
  water(pen, picture, x => sea.height_at(x) + 0.04 * (2.3 * x - 2.0 * sea.seconds).sin())
  pen.fill_style = depths
  pen.fill()
  pen.line_width = 0.06
  pen.stroke_style = "rgb(190 235 245 / 0.75)"
  pen.stroke()

  water(pen, picture, x => -1.2 + 0.6 * sea.height_at(1.5 * x + 14.0))
  pen.fill_style = "rgb(16 22 58 / 0.45)"
  pen.fill()
}

// Traces all that's under a surface, out to a little past the edges of the screen.
fn water(pen: Pen, picture: Bounds, height_at: fn(F64) -> F64) {
  (left, right) = (picture.left - 1.0, picture.right + 1.0)
  var points: List<Vector> = [xy(left, picture.bottom - 1.0)]
  for index in 0..=96 {
    x = left + (right - left) * F64(index) / 96.0
    points.push(xy(x, height_at(x)))
  }

  points.push(xy(right, picture.bottom - 1.0))
  trace(pen, points)
}
