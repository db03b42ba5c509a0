// The booster's hull, fins and tank, in its own coordinates. The ghost has the same outlines.
import browser
import math { pi }
import ../booster { Side }
import ../tank { Baffles, slosh_room }
import ../vector { Vector, xy }
import ./strokes {
  Pen, cream, disc, fill, gold, ink, line, mint, polygon, red, rounded_box, slab, stroke,
}

const outline_width = 0.06
const window_center = xy(0.0, -0.15)
const window_size = xy(1.36, 2.4)

// The fuel is drawn a little past the window's sides and bottom, and clipped to it.
const fuel_reach = 0.7
pub const tank_floor = -1.4

pub fn leg(pen: Pen, side: Side, is_down: Bool) {
  pen.save()
  pen.scale(side.sign, 1)
  trace_right_fin(pen)
  fill(pen, if side == :left { red } else { "#c93740" })
  stroke(pen, outline_width, ink)

  // A foot lights up while it's on the deck.
  trace_right_foot(pen)
  fill(pen, if is_down { mint } else { cream })
  stroke(pen, outline_width, ink)
  pen.restore()
}

pub fn trace_right_fin(pen: Pen) {
  pen.begin_path()
  pen.move_to(0.8, -0.5)
  pen.bezier_curve_to(1.6, -1.0, 1.9, -1.9, 1.76, -2.95)
  pen.line_to(1.6, -2.95)
  pen.bezier_curve_to(1.45, -2.3, 1.1, -1.95, 0.6, -1.9)
  pen.close_path()
}

pub fn trace_right_foot(pen: Pen) {
  rounded_box(pen, booster.foot(:right) + xy(0.0, 0.15), xy(0.66, 0.22), 0.1)
}

pub fn hull(pen: Pen) {
  pen.save()
  trace_hull(pen)
  fill(pen, cream)
  pen.clip()
  slab(pen, xy(0.0, 3.2), xy(2.0, 1.3), 0.0, red)
  slab(pen, xy(0.0, 2.55), xy(2.0, 0.1), 0.0, gold)
  slab(pen, xy(0.0, -1.95), xy(2.0, 0.5), 0.0, red)
  slab(pen, xy(0.0, -1.68), xy(2.0, 0.1), 0.0, gold)

  shade = pen.create_linear_gradient(-1, 0, 1, 0)
  shade.add_color_stop(0, "rgb(255 190 130 / 0.3)")
  shade.add_color_stop(0.3, "rgb(255 255 255 / 0.1)")
  shade.add_color_stop(1, "rgb(60 40 110 / 0.42)")
  pen.fill_style = shade
  pen.fill_rect(-1.0, -2.3, 2.0, 6.1)
  pen.restore()

  trace_hull(pen)
  stroke(pen, outline_width, ink)
}

pub fn trace_hull(pen: Pen) {
  pen.begin_path()
  pen.move_to(-0.6, -2.15)
  pen.bezier_curve_to(-1.15, -0.9, -1.2, 2.1, booster.nose.x, booster.nose.y)
  pen.bezier_curve_to(1.2, 2.1, 1.15, -0.9, 0.6, -2.15)
  pen.close_path()
}

// The tank is glass, so that the player can watch the fuel.
pub fn tank(pen: Pen, slosh: F64, baffles: Baffles, seconds: F64) {
  pen.save()
  trace_window(pen)
  fill(pen, "#201f4a")
  pen.clip()
  surface = fuel_surface(slosh, seconds)
  polygon(pen, fuel_outline(surface), mint)
  line(pen, surface, 0.07, "#d9fff4")
  for index in 0..5 { fizz(pen, index, slosh, seconds) }
  for x in baffle_places(baffles) { baffle(pen, x) }
  line(pen, [xy(-0.52, -0.7), xy(-0.52, 0.6)], 0.07, "rgb(255 255 255 / 0.3)")
  pen.restore()

  trace_window(pen)
  stroke(pen, 0.08, ink)
}

pub fn trace_window(pen: Pen) { rounded_box(pen, window_center, window_size, 0.45) }

// The fuel heaps up on the side that it has moved to, and ripples more the further it has gone.
pub fn fuel_surface(slosh: F64, seconds: F64) -> List<Vector> {
  heap = (1.5 * slosh / slosh_room).tanh() * 0.85
  List.filled_by(17, index => {
    across = F64(index) / 8.0 - 1.0
    ripple = (0.015 + 0.06 * heap.abs()) * (5.0 * across + 9.0 * seconds).sin()
    xy(fuel_reach * across, 0.1 + heap * (across * pi / 2.4).sin() + ripple)
  })
}

pub fn fuel_outline(surface: [Vector]) -> List<Vector> {
  surface + [xy(fuel_reach, tank_floor), xy(-fuel_reach, tank_floor)]
}

fn fizz(pen: Pen, index: Int, slosh: F64, seconds: F64) {
  rise = (seconds * 0.3 + F64(index) * 0.37).floor_mod(1.0)
  at = xy(0.22 * F64(index - 2) + 0.5 * slosh * rise, -1.35 + 0.8 * rise)
  disc(pen, at, 0.055 * (rise * pi).sin().abs(), "#d9fff4")
}

pub fn baffle_places(baffles: Baffles) -> List<F64> {
  List.filled_by(baffles, index => window_size.x * (F64(index + 1) / F64(baffles + 1) - 0.5))
}

fn baffle(pen: Pen, x: F64) {
  for plate in 0..4 {
    slab(pen, xy(x, -1.08 + 0.56 * F64(plate)), xy(0.11, 0.48), 0.03, gold)
    stroke(pen, 0.03, ink)
  }
}
