// Things that move, and the fixed step that they move by.
import math { pi, tau }
import ./vector { Vector, xy }

pub const steps_per_second = 120
pub const step_seconds = 1.0 / F64(steps_per_second)
pub const gravity = 9.8

pub data Pose { position: Vector = Vector {}, angle: F64 = 0.0 }

// These two convert between the world's coordinates and the body's own.
pub fn Pose.to_world(self, point: Vector) -> Vector { @position + point.turned(@angle) }
pub fn Pose.to_local(self, point: Vector) -> Vector { (point - @position).turned(-@angle) }

// A force on a body's center, and a torque around it.
pub data Load { force: Vector = Vector {}, torque: F64 = 0.0 }
pub Load is vector

pub data Body { pose: Pose, velocity: Vector = Vector {}, spin: F64 = 0.0 }

// A small thing that doesn't turn.
pub data Particle { position: Vector, velocity: Vector = Vector {} }

// The part of the body that's at this point of the world.
pub fn Body.particle_at(self, position: Vector) -> Particle {
  arm = position - @pose.position
  Particle { position, velocity: @velocity + xy(-arm.y, arm.x) * @spin }
}

// The part of the body that's at this point of its own.
pub fn Body.part(self, point: Vector) -> Particle { @particle_at(@pose.to_world(point)) }

pub fn Body.load_from(self, force: Vector, position: Vector) -> Load {
  Load { force, torque: (position - @pose.position).cross(force) }
}

pub fn Body.step(edit self, load: Load, mass: F64, inertia: F64) {
  @velocity += (load.force / mass - xy(0.0, gravity)) * step_seconds
  @spin += load.torque / inertia * step_seconds
  @coast(step_seconds)
}

pub fn Body.coast(edit self, seconds: F64) {
  @pose.position += @velocity * seconds
  @pose.angle = wrapped(@pose.angle + @spin * seconds)
}

pub fn Particle.step(edit self, force: Vector, mass: F64) {
  @velocity += (force / mass - xy(0.0, gravity)) * step_seconds
  @coast(step_seconds)
}

pub fn Particle.coast(edit self, seconds: F64) { @position += @velocity * seconds }

// The same direction, as an angle of at most half a turn either way.
pub fn wrapped(angle: F64) -> F64 { angle - tau * ((angle + pi) / tau).floor() }
