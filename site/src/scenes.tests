// Worlds in any state at all, for the tests of what has to hold in every one.
import math { pi }
import random
import ./barge
import ./body { Body, Particle, Pose }
import ./booster { Side }
import ./engine { Engine }
import ./ruler { place_of }
import ./sea { Weather }
import ./tether { Tether }
import ./vector { Vector, xy }
import ./weight { Weight }
import ./world { World }

pub data Scene { world: World, engine: Engine }

// The booster may be in the air, on the deck or in the sea, at any angle and at any pace.
pub fn scenes_from(seed: u32) -> List<Scene> {
  var dice = Dice { numbers: random.new(seed) }
  anywhere = List.filled_by(200, _ => Scene { world: dice.world(), engine: dice.engine() })
  anywhere + List.filled_by(40, _ => Scene { world: dice.standing(), engine: dice.engine() })
}

data Dice { numbers: random.Rng }

fn Dice.up_to(edit self, size: F64) -> F64 { size * (2.0 * @numbers.float() - 1.0) }
fn Dice.arrow(edit self, size: F64) -> Vector { xy(@up_to(size), @up_to(size)) }
fn Dice.one_in(edit self, count: Int) -> Bool { @numbers.below(count) == 0 }

fn Dice.world(edit self) -> World {
  var world = World(0.0, @numbers.below(4), Weather.all[@numbers.below(3)])
  world.sea.seconds = 100.0 + @up_to(100.0)
  world.barge.pose = barge.afloat_on(world.sea)
  world.barge.velocity = xy(0.0, @up_to(0.8))
  world.barge.spin = @up_to(0.2)

  // Half of them are nearly upright, and half are nearly still, as a booster mostly is.
  (lean, pace) = (if @one_in(2) { 0.3 } else { pi }, if @one_in(2) { 0.2 } else { 6.0 })
  hull = Body {
    pose: Pose { position: xy(@up_to(12.0), 5.0 + @up_to(8.0)), angle: @up_to(lean) },
    velocity: @arrow(pace),
    spin: @up_to(pace / 3.0),
  }

  world.booster = hull
  world.tank.fuel = @particle_near(hull, xy(0.0, 0.25) + xy(@up_to(0.8), @up_to(0.05)), pace)
  if @one_in(3) {
    side = Side.all[@numbers.below(2)]
    bob = @particle_near(hull, xy(1.7 * side.sign, -3.1) + @arrow(1.2), pace)
    world.weight = Weight { side, bob }
  }

  if @one_in(3) {
    hand = hull.pose.position + @arrow(if @one_in(2) { 4.0 } else { 25.0 })
    world.tether = Tether { point: xy(0.0, @up_to(3.0)), hand }
  }

  world
}

// Chance alone would hardly ever put both feet on the deck.
fn Dice.standing(edit self) -> World {
  var world = World { ..@world(), weight: none }
  along = @up_to(4.0)
  world.booster.pose = Pose {
    position: place_of(world.barge, xy(along, 3.0 + @up_to(0.1))),
    angle: world.barge.pose.angle + @up_to(0.01),
  }

  world.tank.fuel = @particle_near(world.booster, xy(0.0, 0.25), 0.2)
  world.foothold = along + @up_to(1.0)
  world
}

fn Dice.particle_near(edit self, hull: Body, point: Vector, pace: F64) -> Particle {
  Particle { position: place_of(hull, point), velocity: hull.velocity + @arrow(pace) }
}

// Some of the orders are past the limits, so the engine is often at its stops.
fn Dice.engine(edit self) -> Engine {
  var engine = Engine.lit(65.0 + @up_to(45.0))
  swivel = @up_to(30.0)
  for _ in 0..8 { engine = engine.obeying(:burn(swivel, engine.throttle)) }
  if @one_in(5) { engine.obeying(:shut_down) } else { engine }
}
