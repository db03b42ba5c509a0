// The fuel, in the model that rocket engineers use for slosh: a mass on a spring across the tank.
import ./body { Body, Load, Particle, gravity }
import ./booster { fuel_mass }
import ./vector { Vector, xy }

pub const max_baffles = 3
pub type Baffles = Int where 0 <= it <= max_baffles

// Where the fuel's center is when it's still, and how far it can go before it meets a wall.
const rest_point = xy(0.0, 0.25)
pub const slosh_room = 0.6

// This is in radians a second. It's near the autopilot's own pace, which is why they fight.
const slosh_rate = 2.6

// How much the tank drags on its fuel, for each number of baffles.
const dampings = [0.455, 0.65, 1.0, 2.2]

// A wave that reaches the wall breaks, and loses much of its energy.
const wall_stiffness = 40.0
const splash_damping = 5.0

// Along the tank the fuel has nowhere to go, so that spring is a stiff one.
const floor_stiffness = 700.0
const floor_damping = 30.0

pub data Tank { fuel: Particle, baffles: Baffles }

// How far the fuel is to the booster's right, and how fast it's going that way.
pub data Slosh { offset: F64, speed: F64 }

pub fn Tank.new(booster: Body, baffles: Baffles) -> Tank {
  Tank { fuel: booster.part(rest_point - xy(0.0, gravity / floor_stiffness)), baffles }
}

pub fn Tank.slosh(self, booster: Body) -> Slosh {
  moved = @fuel_seen_from(booster)
  Slosh { offset: moved.position.x, speed: moved.velocity.x }
}

// Moves the fuel by one step, and returns how it pushes back on the booster.
pub fn Tank.step(edit self, booster: Body) -> Load {
  Particle { position, velocity } = @fuel_seen_from(booster)
  past_wall = position.x - position.x.clamp(-slosh_room, slosh_room)
  damping = dampings[@baffles] + if past_wall == 0.0 { 0.0 } else { splash_damping }
  across = slosh_rate * slosh_rate * position.x + wall_stiffness * past_wall + damping * velocity.x
  along = floor_stiffness * position.y + floor_damping * velocity.y

  push = xy(across, along).turned(booster.pose.angle) * fuel_mass
  load = booster.load_from(push, @fuel.position)
  @fuel.step(-push, fuel_mass)
  load
}

fn Tank.fuel_seen_from(self, booster: Body) -> Particle {
  drift = @fuel.velocity - booster.particle_at(@fuel.position).velocity
  Particle {
    position: booster.pose.to_local(@fuel.position) - rest_point,
    velocity: drift.turned(-booster.pose.angle),
  }
}
