// Small strokes that the painters share. They work in meters, with y pointing up.
import browser
import math { tau }
import ../body { Pose }
import ../vector { Vector }

pub type Pen = CanvasRenderingContext2D

pub const ink = "#1b1838"
pub const cream = "#fff4dc"
pub const red = "#e8483f"
pub const gold = "#ffc247"
pub const mint = "#3ee6c1"

// Paints in the coordinates of something that has this pose.
pub fn within(pen: Pen, pose: Pose, paint: fn()) {
  pen.save()
  pen.translate(pose.position.x, pose.position.y)
  pen.rotate(pose.angle)
  paint()
  pen.restore()
}

pub fn trace(pen: Pen, points: [Vector]) {
  pen.begin_path()
  for point in points { pen.line_to(point.x, point.y) }
}

pub fn fill(pen: Pen, color: Str) {
  pen.fill_style = color
  pen.fill()
}

pub fn stroke(pen: Pen, width: F64, color: Str) {
  pen.line_width = width
  pen.stroke_style = color
  pen.stroke()
}

pub fn polygon(pen: Pen, points: [Vector], color: Str) {
  trace(pen, points)
  pen.close_path()
  fill(pen, color)
}

pub fn line(pen: Pen, points: [Vector], width: F64, color: Str) {
  trace(pen, points)
  stroke(pen, width, color)
}

pub fn circle(pen: Pen, center: Vector, radius: F64) {
  pen.begin_path()
  pen.arc(center.x, center.y, radius, 0, tau)
}

pub fn disc(pen: Pen, center: Vector, radius: F64, color: Str) {
  circle(pen, center, radius)
  fill(pen, color)
}

pub fn rounded_box(pen: Pen, center: Vector, size: Vector, radius: F64) {
  pen.begin_path()
  pen.round_rect(center.x - size.x / 2.0, center.y - size.y / 2.0, size.x, size.y, radius)
}

pub fn slab(pen: Pen, center: Vector, size: Vector, radius: F64, color: Str) {
  rounded_box(pen, center, size, radius)
  fill(pen, color)
}

// A soft light. `rgb` is its color's three numbers, as in "255 200 120".
pub fn glow(pen: Pen, center: Vector, radius: F64, rgb: Str, strength: F64) {
  light = pen.create_radial_gradient(center.x, center.y, 0, center.x, center.y, radius)
  light.add_color_stop(0, "rgb({rgb} / {strength.to_fixed(3)})")
  light.add_color_stop(1, "rgb({rgb} / 0)")
  circle(pen, center, radius)
  pen.fill_style = light
  pen.fill()
}

// A browser may refuse a font that's under a pixel high, so this scales down a large one.
pub fn lettering(pen: Pen, text: Str, center: Vector, height: F64, color: Str) {
  pen.save()
  pen.translate(center.x, center.y)
  pen.scale(height / 32.0, -height / 32.0)
  pen.font = "700 32px ui-rounded, 'Trebuchet MS', system-ui, sans-serif"
  pen.text_align = :center
  pen.text_baseline = :middle
  pen.fill_style = color
  pen.fill_text(text, 0, 0)
  pen.restore()
}

// A number from 0 up to 1 that looks random, and is the same on every frame.
pub fn scatter(seed: Int) -> F64 { ((F64(seed) * 12.9898).sin() * 43758.5453).floor_mod(1.0) }
