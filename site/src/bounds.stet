// An upright rectangle of the world, in meters.
import ./vector { Vector }

pub data Bounds { left: F64, right: F64, bottom: F64, top: F64 }
pub Bounds is vector

// The smallest bounds that hold these points.
pub fn Bounds.around(points: [Vector]) -> Bounds {
  ([left, .., right], [bottom, .., top]) =
    (points.map(it => it.x).sorted(), points.map(it => it.y).sorted()) else panic("too few points")
  Bounds { left, right, bottom, top }
}

pub fn Bounds.has(self, point: Vector) -> Bool {
  @left < point.x < @right and @bottom < point.y < @top
}

// The room between the two from left to right, which is negative if they share a column.
pub fn Bounds.distance_across(self, other: Bounds) -> F64 {
  max(@left - other.right, other.left - @right)
}

pub fn Bounds.overlaps(self, other: Bounds) -> Bool {
  @distance_across(other) < 0.0 and @bottom < other.top and other.bottom < @top
}
