// Smoke, spray, sparks and confetti. They're only for show, and never push on anything.
import math { tau }
import random { Rng }
import ./body { step_seconds }
import ./booster
import ./flight { Flight }
import ./vector { Vector, xy }
import ./world { World }

// `lift` is an upward acceleration, and `drag` is the share of its speed that it loses in a second.
pub table Stuff | seconds: F64 | lift: F64 | drag: F64 {
  smoke         | 1.3          | 1.2       | 1.8
  spray         | 0.8          | -9.8      | 0.3
  spark         | 0.35         | 0.0       | 5.0
  confetti      | 2.4          | -4.0      | 1.6
}

// `variety` is from 0 up to 1, and sets one speck's size or color apart from the next's.
pub data Speck { stuff: Stuff, position: Vector, velocity: Vector, variety: F64, age: F64 = 0.0 }

pub type Effects { pub readonly specks: List<Speck>, rng: Rng }

pub fn Effects.new() -> Effects { Effects { specks: [], rng: random.new(1) } }

pub fn Effects.step(edit self, flight: Flight) {
  if flight.engine.is_lit and @rng.chance(flight.engine.throttle / 220.0) { @exhaust(flight) }
  for point in booster.corners { @splash(flight.world, point) }
  for edit speck in @specks { speck.step(flight.world) }
  @specks.retain(speck => speck.age < speck.stuff.seconds)
}

pub fn Effects.sparks(edit self, at: Vector) {
  for _ in 0..10 { @add(:spark, at, @scatter(9.0)) }
}

pub fn Effects.confetti(edit self, deck: Vector) {
  for way in [-1.0, 1.0] {
    for _ in 0..30 {
      @add(:confetti, deck + xy(4.0 * way, 0.3), xy(-2.0 * way, 11.0) + @scatter(4.5))
    }
  }
}

fn Effects.exhaust(edit self, flight: Flight) {
  backward = -flight.world.thrust_direction(flight.engine)
  pivot = flight.world.booster.pose.to_world(booster.engine_pivot)
  distance = flight.world.exhaust_room(flight.engine).clamp(0.6, 2.6)
  @add(:smoke, pivot + backward * distance, backward * 8.0 + @scatter(1.3))
}

fn Effects.splash(edit self, world: World, point: Vector) {
  part = world.booster.part(point)
  is_at_surface = (part.position.y - world.sea.height_at(part.position.x)).abs() < 0.3
  if is_at_surface and @rng.chance(part.velocity.length() / 8.0) {
    @add(:spray, part.position, xy(0.0, 4.5) + @scatter(3.0))
  }
}

fn Effects.add(edit self, stuff: Stuff, position: Vector, velocity: Vector) {
  @specks.push(Speck { stuff, position, velocity, variety: @rng.float() })
}

// A velocity in any direction, of up to this speed.
fn Effects.scatter(edit self, speed: F64) -> Vector {
  xy(speed * @rng.float().sqrt(), 0.0).turned(tau * @rng.float())
}

fn Speck.step(edit self, world: World) {
  @age += step_seconds
  @velocity += (xy(0.0, @stuff.lift) - @velocity * @stuff.drag) * step_seconds
  @position += @velocity * step_seconds

  // Smoke that meets the deck or the sea rolls away along it.
  if @stuff == :smoke and @velocity.y < 0.0 and world.height_above_surface(@position) < 0.15 {
    way = if @velocity.x < 0.0 { -1.0 } else { 1.0 }
    @velocity = xy(@velocity.x - way * @velocity.y * (0.4 + 0.6 * @variety), 0.0)
  }
}
