// The autopilot's face, which looks out of the porthole at the origin.
import browser
import math { pi }
import ../flight { Flight }
import ../plan { small_sway, wave_off_sway }
import ../vector { Vector, xy }
import ./strokes { Pen, circle, disc, gold, ink, line, mint, stroke }

// These are in the booster's coordinates.
pub const porthole_center = xy(0.0, 1.78)
pub const porthole_radius = 0.52

type Mood = serene | busy | alarmed | proud

fn mood_of(flight: Flight) -> Mood {
  if flight.plan.phase == :landed { return :proud }
  sway = flight.world.sway()
  if sway > 1.5 * wave_off_sway { :alarmed } else if sway > small_sway { :busy } else { :serene }
}

pub fn porthole(pen: Pen, flight: Flight) {
  disc(pen, Vector {}, porthole_radius, gold)
  stroke(pen, 0.05, ink)
  disc(pen, Vector {}, 0.42, ink)

  // The face is thrown a little against the turn.
  center = xy((0.1 * flight.world.booster.spin).clamp(-0.08, 0.08), 0.0)
  mood = mood_of(flight)
  for x in [-0.15, 0.15] { eye(pen, center + xy(x, 0.08), mood) }
  mouth(pen, center + xy(0.0, -0.16), mood)
}

fn eye(pen: Pen, at: Vector, mood: Mood) {
  match mood {
    :serene | :busy => disc(pen, at, 0.06, mint)
    :alarmed => {
      disc(pen, at, 0.115, "#fff")
      disc(pen, at, 0.04, ink)
    }
    :proud => curve(pen, at - xy(0.0, 0.03), 0.08, 0.0)
  }
}

fn mouth(pen: Pen, at: Vector, mood: Mood) {
  match mood {
    :serene => curve(pen, at + xy(0.0, 0.06), 0.1, pi)
    :proud => curve(pen, at + xy(0.0, 0.08), 0.16, pi)
    :busy => line(pen, [at - xy(0.1, 0.015), at + xy(0.1, 0.015)], 0.05, mint)
    :alarmed => {
      circle(pen, at - xy(0.0, 0.03), 0.07)
      stroke(pen, 0.045, "#fff")
    }
  }
}

// Half a circle, which begins at this angle.
fn curve(pen: Pen, center: Vector, radius: F64, start: F64) {
  pen.begin_path()
  pen.arc(center.x, center.y, radius, start, start + pi)
  stroke(pen, 0.05, mint)
}
