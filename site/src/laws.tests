// There's no hidden hand: each change in the booster's motion comes from something that's in the
// picture. The figures are written out here, so that a change to the physics has to be made twice.
import ./barge { Cushion }
import ./body { Particle, Pose }
import ./booster
import ./engine { Engine }
import ./ruler { footing, place_of, rotated, size_of, velocity_at }
import ./scenes { Scene, scenes_from }
import ./tank { Baffles }
import ./vector { Vector, xy }
import ./world { World }

const gravity = xy(0.0, -9.8)

data Push { force: Vector, place: Vector }

fn World.then(self, engine: Engine) -> World {
  var next = self
  next.step(engine)
  next
}

fn engine_push(world: World, engine: Engine) -> Push {
  heading = world.booster.pose.angle + engine.swivel.to_radians()
  force = rotated(xy(0.0, 0.28 * engine.throttle), heading)
  Push { force, place: place_of(world.booster, xy(0.0, -2.2)) }
}

// Whatever the fuel gains beyond its fall, the hull loses.
fn fuel_push(before: Particle, after: Particle) -> Push {
  Push {
    force: (gravity - (after.velocity - before.velocity) * 120.0) * 0.6,
    place: before.position,
  }
}

fn air_push(world: World) -> Push {
  wind = -world.booster.velocity
  Push { force: wind * (0.15 + 0.08 * size_of(wind)), place: world.booster.pose.position }
}

fn sea_pushes(world: World) -> List<Push> {
  [-0.4, 1.0, 2.0, 3.0].filter_map(height => {
    place = place_of(world.booster, xy(0.0, height))
    depth = world.sea.height_at(place.x) - place.y
    if depth <= 0.0 { return none }
    Push {
      force: (xy(0.0, 8.0) - velocity_at(world.booster, place) * 0.9) * min(depth, 1.0),
      place,
    }
  })
}

// The barge is told only of the point that has struck it. Its own tests check how it answers.
fn barge_pushes(world: World) -> List<Push> {
  booster.corners.map(corner => {
    place = place_of(world.booster, corner)
    point = Particle { position: place, velocity: velocity_at(world.booster, place) }
    Push {
      force: barge.support(world.barge, point, Cushion { stiffness: 130.0, damping: 8.0 }),
      place,
    }
  })
}

// The deck holds a booster that has both feet down and no elastic to its place.
fn grip_push(world: World) -> Push? {
  if footing(world, :left) < 0.0 or footing(world, :right) < 0.0 { return none }
  if world.tether is not none { return none }
  place = place_of(world.booster, xy(0.0, -3.1))
  spot = rotated(place - world.barge.pose.position, -world.barge.pose.angle)
  hold = (2.0 * (world.foothold - spot.x)).clamp(-1.2, 1.2)
  Push { force: rotated(xy(hold, 0.0), world.barge.pose.angle), place }
}

fn cord_push(world: World) -> Push? {
  weight = try world.weight
  place = place_of(world.booster, xy(if weight.side == :left { -1.7 } else { 1.7 }, -3.1))
  length = size_of(weight.bob.position - place)
  along = (weight.bob.position - place) / length
  drift = weight.bob.velocity - velocity_at(world.booster, place)
  tension = 40.0 * (length - 0.85) + 2.0 * (drift.x * along.x + drift.y * along.y)
  taut = if length > 0.85 and tension > 0.0 { along * tension } else { Vector {} }
  Push { force: taut + xy(0.26 * drift.x, 0.0), place }
}

fn elastic_push(world: World) -> Push? {
  tether = try world.tether
  place = place_of(world.booster, tether.point)
  length = size_of(tether.hand - place)
  along = (tether.hand - place) / length

  // Whatever part of the way to the hand is beyond 17 meters doesn't stretch it.
  beyond = tether.hand * max(0.0, 1.0 - 17.0 / size_of(tether.hand))
  stretch = max(0.0, length - (beyond.x * along.x + beyond.y * along.y))
  Push { force: along * min(2.5 * stretch, 7.0 / (1.0 + 0.6 * size_of(tether.point))), place }
}

test "every change in the hull's speed and spin is accounted for" (seed: u32) {
  for scene in scenes_from(seed) {
    Scene { world, engine } = scene
    next = world.then(engine)
    var pushes = sea_pushes(world) + barge_pushes(world)
    pushes.extend([engine_push(world, engine), air_push(world)])
    pushes.push(fuel_push(world.tank.fuel, next.tank.fuel))
    pushes.extend(
      [grip_push(world), cord_push(world), elastic_push(world)].filter_map(push => push)
    )

    (before, after) = (world.booster, next.booster)
    var force = gravity, torque = -0.5 * before.spin
    for push in pushes {
      arm = push.place - before.pose.position
      force += push.force
      torque += arm.x * push.force.y - arm.y * push.force.x
    }

    expect size_of((after.velocity - before.velocity) * 120.0 - force) < 1e-8
    expect (2.6 * (after.spin - before.spin) * 120.0).is_near(torque, 1e-8)
  }
}

test "the hull goes only where its speed and spin take it" (seed: u32) {
  for scene in scenes_from(seed) {
    (before, after) = (scene.world.booster, scene.world.then(scene.engine).booster)
    expect size_of(after.pose.position - before.pose.position - after.velocity / 120.0) < 1e-12
    heading = rotated(xy(0.0, 1.0), before.pose.angle + after.spin / 120.0)
    expect size_of(rotated(xy(0.0, 1.0), after.pose.angle) - heading) < 1e-12
  }
}

test "the picture between two steps shows the hull just where it's heading" (seed: u32) {
  for scene in scenes_from(seed) {
    (hull, drawn) = (scene.world.booster, scene.world.glimpse(0.005).booster)
    expect size_of(drawn.pose.position - hull.pose.position - hull.velocity * 0.005) < 1e-12
    expect (drawn.pose.angle - hull.pose.angle - hull.spin * 0.005).cos() > 1.0 - 1e-12
  }
}

// The same booster and fuel with nothing attached, high in the air, and turned by this much.
fn World.aloft(self, radians: F64) -> World {
  var world = World { ..self, weight: none, tether: none }
  center = xy(0.0, 16.0)
  world.booster.pose = Pose { position: center, angle: @booster.pose.angle + radians }
  world.booster.velocity = rotated(@booster.velocity, radians)
  world.tank.fuel = Particle {
    position: center + rotated(@tank.fuel.position - @booster.pose.position, radians),
    velocity: rotated(@tank.fuel.velocity, radians),
  }

  world
}

test "in open air the booster can't tell which way is up, so its fuel can't right it" (seed: u32) {
  for index, scene in scenes_from(seed) {
    (one, other) = (scene.world.aloft(0.0), scene.world.aloft(F64(index)))
    expect one.then(scene.engine).booster.spin.is_near(other.then(scene.engine).booster.spin, 1e-9)
  }
}

// The engine's force in the booster's own coordinates, as measured by the difference that it makes.
fn measured_thrust(world: World, engine: Engine) -> Vector {
  cold = engine.obeying(:shut_down)
  gain = world.then(engine).booster.velocity - world.then(cold).booster.velocity
  rotated(gain * 120.0, -world.booster.pose.angle)
}

test "the force is what the gauges say, and within the limits that they show" (seed: u32) {
  for scene in scenes_from(seed) {
    if not scene.engine.is_lit { continue }
    force = measured_thrust(scene.world, scene.engine)
    (degrees, percent) = ((-force.x).atan2(force.y).to_degrees(), size_of(force) / 0.28)
    expect degrees.is_near(scene.engine.swivel, 1e-8) and degrees.abs() < 20.0 + 1e-8
    expect percent.is_near(scene.engine.throttle, 1e-8) and 30.0 - 1e-8 < percent < 100.0 + 1e-8
  }
}

test "with its nozzle held straight, a booster that's been poked tips over" (baffles: Baffles) {
  var world = World(0.0, baffles, :glassy).aloft(0.0), steepest = 0.0
  world.poke(booster.nose, xy(each(-7.0, 7.0), 0.0))
  for _ in 0..360 {
    world.step(Engine.lit(56.0))
    steepest = max(steepest, world.booster.pose.angle.abs().to_degrees())
  }

  expect steepest > 90.0
}

test "the scenes include each thing that can push the booster" {
  expect scenes_from(1).count(scene => scene.engine.is_pinned()) >= 10
  worlds = scenes_from(1).map(scene => scene.world)
  expect worlds.count(world => not sea_pushes(world).is_empty()) >= 10
  expect worlds.count(world => barge_pushes(world).any(push => push.force != Vector {})) >= 10
  expect worlds.count(world => grip_push(world) is some(push) and push.force.x != 0.0) >= 10
  expect worlds.count(world => cord_push(world) is some(push) and push.force.y != 0.0) >= 10
  expect worlds.count(world => elastic_push(world) is not none) >= 10
  expect worlds.count(world => world.tether is some(it) and size_of(it.hand) > 17.0) >= 10
}
