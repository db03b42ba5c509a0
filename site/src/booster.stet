// The booster's build. Its points are in its own coordinates, from its center of mass.
import ./vector { Vector, xy }

pub table Side | sign: F64 | label: Str {
  left         | -1.0      | "Left"
  right        | 1.0       | "Right"
}

pub const dry_mass = 1.0
pub const fuel_mass = 0.6
pub const full_mass = dry_mass + fuel_mass
pub const inertia = 2.6
pub const full_thrust = 28.0

pub const hull_radius = 0.85
pub const leg_drop = 3.1
pub const nose = xy(0.0, 3.7)
pub const engine_pivot = xy(0.0, -2.2)

pub fn foot(side: Side) -> Vector { xy(1.7 * side.sign, -leg_drop) }

// The points that can strike the barge.
pub const corners: List<Vector> = [
  foot(:left),
  foot(:right),
  nose,
  xy(-hull_radius, 1.9),
  xy(hull_radius, 1.9),
  xy(-hull_radius, -0.5),
  xy(hull_radius, -0.5),
]

// The points by which the sea holds it up.
pub const floats: List<Vector> = [xy(0.0, -0.4), xy(0.0, 1.0), xy(0.0, 2.0), xy(0.0, 3.0)]
