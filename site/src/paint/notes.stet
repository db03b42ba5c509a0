// The labels and the speech bubble, wherever notes/placing.stet has put them.
import browser
import ../camera { Camera }
import ../notes/label { Label }
import ../notes/pill { Pill }
import ../notes/placing { Notes }
import ./strokes { Pen, circle, cream, ink, lettering, line, mint, polygon, slab, stroke }

const pulse_seconds = 1.2

pub fn paint(pen: Pen, camera: Camera, notes: Notes, seconds: F64) {
  // The pills go on last, so that no line or ring crosses their words.
  for label in notes.labels {
    paint_ring(pen, label, 1.0 / camera.pixels_per_meter, seconds)
  }

  for label in notes.labels { paint_pill(pen, label.pill, cream) }
  if notes.bubble is some(bubble) {
    polygon(pen, bubble.tail(), mint)
    paint_pill(pen, bubble.pill, mint)
  }
}

// A line runs from the label to its target, where a ring spreads and fades.
fn paint_ring(pen: Pen, label: Label, pixel: F64, seconds: F64) {
  line(pen, [label.target, label.pill.center], 1.5 * pixel, cream)

  pulse = seconds.floor_mod(pulse_seconds) / pulse_seconds
  circle(pen, label.target, (5.0 + 16.0 * pulse) * pixel)
  stroke(pen, 2.5 * pixel, "rgb(255 255 255 / {(1.0 - pulse).to_fixed(2)})")
}

fn paint_pill(pen: Pen, pill: Pill, color: Str) {
  slab(pen, pill.center, pill.size, pill.size.y / 2.0, color)
  lettering(pen, pill.text, pill.center, pill.size.y / 2.0, ink)
}
