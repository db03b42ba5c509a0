// The nozzle and its flame, with the engine's pivot at the origin.
import browser
import math { pi }
import ../body { Pose }
import ../engine { Engine, max_swivel }
import ../vector { Vector, xy }
import ./strokes { Pen, disc, fill, glow, ink, line, polygon, stroke, within }

pub const nozzle_length = 0.6

pub const nozzle = [
  xy(-0.2, 0.1),
  xy(0.2, 0.1),
  xy(0.42, -nozzle_length),
  xy(-0.42, -nozzle_length),
]

pub const outer_width = 0.44
const full_flame = 4.6
const fan_radius = 2.5

// `room` is how far the flame can go before it meets the deck.
pub fn engine(pen: Pen, engine: Engine, room: F64, seconds: F64) {
  if engine.is_lit { swivel_limits(pen, engine) }
  within(pen, Pose { angle: engine.swivel.to_radians() }, () => {
    if engine.is_lit { flame(pen, length_of(engine, room), seconds) }
    polygon(pen, nozzle, "#6d6b8d")
    stroke(pen, 0.06, ink)
  })
}

pub fn length_of(engine: Engine, room: F64) -> F64 {
  min(full_flame * engine.throttle / 100.0, room + 0.8)
}

// A fan shows how far the nozzle can swing, and an edge turns red when it's reached.
fn swivel_limits(pen: Pen, engine: Engine) {
  limit = max_swivel.to_radians()
  pen.begin_path()
  pen.move_to(0, 0)
  pen.arc(0, 0, fan_radius, -pi / 2.0 - limit, -pi / 2.0 + limit)
  fill(pen, "rgb(27 24 56 / 0.13)")
  for way in [-1.0, 1.0] {
    is_reached = engine.is_pinned() and engine.swivel.sign() == way
    (width, color) = if is_reached { (0.11, "#e01e3c") } else { (0.035, "rgb(27 24 56 / 0.5)") }
    line(pen, [Vector {}, xy(0.0, -fan_radius).turned(way * limit)], width, color)
  }
}

pub fn flicker_at(seconds: F64) -> F64 {
  1.0 + 0.05 * (seconds * 47.0).sin() + 0.04 * (seconds * 71.0).sin()
}

fn flame(pen: Pen, length: F64, seconds: F64) {
  flicker = flicker_at(seconds)
  glow(pen, xy(0.0, -nozzle_length - 0.3 * length), 1.0 + 0.6 * length, "255 180 90", 0.45)
  tongue(pen, outer_width, length * flicker, "#ff5f2e")
  tongue(pen, 0.33, 0.76 * length * flicker, "#ffc247")
  tongue(pen, 0.2, 0.48 * length * (2.0 - flicker), "#fffbea")
}

pub fn tongue(pen: Pen, width: F64, length: F64, color: Str) {
  (top, tip) = (-nozzle_length, -nozzle_length - length)
  pen.begin_path()
  pen.move_to(-0.85 * width, top)
  pen.bezier_curve_to(-1.5 * width, top - 0.25 * length, -0.5 * width, top - 0.6 * length, 0, tip)
  pen.bezier_curve_to(
    0.5 * width,
    top - 0.6 * length,
    1.5 * width,
    top - 0.25 * length,
    0.85 * width,
    top,
  )
  fill(pen, color)
}
