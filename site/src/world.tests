import ./ruler { footing, sway_of }
import ./scenes { scenes_from }

const cold = Engine.lit(30.0).obeying(:shut_down)

// This throttle holds up 1.6 kg.
const hovering = Engine.lit(56.0)

fn World.after(self, steps: Int, engine: Engine) -> World {
  var world = self
  for _ in 0..steps { world.step(engine) }
  world
}

test "an engine that just carries the booster's weight holds it still" {
  start = World(8.0, 0, :glassy)
  later = start.after(240, hovering)
  expect (later.booster.pose.position - start.booster.pose.position).length() < 0.01
  expect later.sway() == 0.0
}

test "a nozzle swung to the right pushes the tail left and tips the nose right" {
  world = World(8.0, 0, :glassy).after(20, hovering.obeying(:burn(5.0, 56.0)))
  expect world.booster.velocity.x < 0.0 and world.booster.spin < 0.0
}

test "with no engine the booster drops onto both feet, and stays there" (weather: Weather) {
  var world = World(3.5, 0, weather).after(360, cold)
  for _ in 0..3600 {
    world.step(cold)
    expect world.is_foot_down(:left) and world.is_foot_down(:right)
  }
}

test "one foot can be down without the other" {
  var world = World(3.3, 0, :glassy)
  world.booster.pose.angle = 0.2
  expect world.is_foot_down(:left) and not world.is_foot_down(:right)
}

test "the booster floats with its nose out of the water" {
  var world = World(4.0, 0, :glassy)
  world.booster.pose.position.x = 15.0
  world.tank = Tank(world.booster, 0)
  afloat = world.after(2400, cold).booster.pose
  expect afloat.position.y < 0.0 and afloat.to_world(booster.nose).y > 1.0
}

test "a poke brings the nose up to the finger's speed, and a second adds nothing" {
  var world = World(8.0, 0, :glassy)
  for _ in 0..2 {
    world.poke(booster.nose, xy(6.0, 0.0))
    expect world.booster.part(booster.nose).velocity.x.is_near(6.0, 1e-9)
    expect world.sway().is_near(6.0, 1e-9)
  }
}

test "the fuel lags behind a shove, and then pushes back" {
  var world = World(8.0, 0, :glassy)
  world.poke(xy(0.0, 0.0), xy(1.0, 0.0))
  expect world.slosh().offset == 0.0
  later = world.after(50, hovering)
  expect later.slosh().offset < -0.2 and later.booster.velocity.x < 0.8
}

test "sloshing fuel counts as sway, though the hull is still" {
  var world = World(8.0, 0, :glassy)
  world.tank.fuel.velocity = xy(-0.5, 0.0)
  expect world.sway() == 0.5
}

test "a swinging tail counts as sway, though the nose and the fuel are still" {
  var world = World(8.0, 0, :glassy)
  world.booster.spin = each(0.1, -0.1)
  world.booster.velocity.x = 3.7 * world.booster.spin
  world.tank.fuel = world.booster.particle_at(world.tank.fuel.position)
  expect world.sway().is_near(0.68, 1e-9)
}

test "the sway and the feet are as a ruler finds them" (seed: u32) {
  for scene in scenes_from(seed) {
    expect scene.world.sway().is_near(sway_of(scene.world), 1e-9)
    for side in Side.all {
      margin = footing(scene.world, side)
      if margin.abs() > 1e-9 { expect scene.world.is_foot_down(side) == (margin > 0.0) }
    }
  }
}

test "a poke misses a booster that's out of reach" {
  var world = World(17.0, 0, :glassy)
  world.poke(booster.nose, xy(6.0, 0.0))
  expect world == World(17.0, 0, :glassy)
}
