// Everything that has a place and a speed. It knows nothing of the autopilot, which reaches it
// only by way of the Engine that `step` is given.
import ./barge { Cushion }
import ./body { Body, Load, Pose }
import ./booster { Side }
import ./engine { Engine }
import ./sea { Sea, Weather }
import ./tank { Baffles, Slosh, Tank }
import ./tether { Tether }
import ./vector { Vector, xy }
import ./weight { Weight }

// The player's arm is this long, so the booster can't be batted or dragged out of sight.
pub const reach = 17.0

const landing_gear = Cushion { stiffness: 130.0, damping: 8.0 }
const air_drag = 0.15
const air_rush_drag = 0.08
const air_spin_drag = 0.5
const buoyancy = 8.0
const water_drag = 0.9

// The deck's grip is a soft spring, which slips once it's stretched this far. A firm one would stop
// the sliding that damps the booster's rocking, and a rough sea would then lift a foot.
const grip_stiffness = 2.0
const grip_give = 0.6
const between_feet = xy(0.0, -booster.leg_drop)

pub data World {
  sea: Sea,
  barge: Body,
  booster: Body,
  tank: Tank,
  weight: Weight? = none,
  tether: Tether? = none,
  foothold: F64 = 0.0,  // The place along the deck to which a standing booster is held.
}

// The booster starts upright and still, with its center this far above the deck.
pub fn World.new(height: F64, baffles: Baffles, weather: Weather) -> World {
  waves = Sea(weather)
  deck = Body { pose: barge.afloat_on(waves) }
  rocket = Body { pose: Pose { position: deck.pose.position + xy(0.0, height) } }
  World { sea: waves, barge: deck, booster: rocket, tank: Tank(rocket, baffles) }
}

pub fn World.step(edit self, engine: Engine) {
  // The hull is moved by gravity and by the loads that are listed there, and by nothing else.
  claim identical(@booster, hull_after(old self, engine))

  // What the player has chosen stays as it is, and the barge stays at its anchor.
  claim identical(@tether, old @tether) and @weighted_leg() == old @weighted_leg()
  claim @tank.baffles == old @tank.baffles and @sea.weather == old @sea.weather
  claim @barge.pose.position.x == 0.0

  var load = @thrust_load(engine) + @air_load() + @water_load() + @barge_load()
  load += @grip_load()
  @foothold = @slipped_foothold()
  load += @tank.step(@booster)
  if edit @weight is some(hanging) { load += hanging.step(@booster, @barge) }
  if @tether is some(elastic) { load += elastic.load_on(@booster) }
  @booster.step(load, booster.dry_mass, booster.inertia)
  @sea.step()
  @barge = barge.following(@barge, @sea)
}

// This is kept apart from `step`, so that a load can't be added to one without the other.
spec fn hull_after(world: World, engine: Engine) -> Body {
  var hull = world.booster, fuel_tank = world.tank
  var load = world.thrust_load(engine) + world.air_load() + world.water_load() + world.barge_load()
  load = load + world.grip_load()
  slosh = fuel_tank.step(hull)
  load = load + slosh
  if world.weight is some(hanging) {
    var weight = hanging
    tug = weight.step(hull, world.barge)
    load = load + tug
  }

  if world.tether is some(elastic) { load = load + elastic.load_on(hull) }
  hull.step(load, 1.0, 2.6)
  hull
}

// A fingertip that moves at this velocity strikes this point of the booster. It can only bring
// that point up to its own speed, so a flurry of pokes can't spin the booster without end.
pub fn World.poke(edit self, point: Vector, finger: Vector) {
  claim if old @booster.pose.position.length() > 17.0 { identical(self, old self) }

  if not @is_in_reach() { return }
  struck = @booster.part(point)
  direction = finger.direction()
  closing_speed = max(0.0, (finger - struck.velocity).dot(direction))
  lever = @booster.load_from(direction, struck.position).torque
  impulse = closing_speed / (1.0 / booster.dry_mass + lever * lever / booster.inertia)
  @booster.velocity += direction * (impulse / booster.dry_mass)
  @booster.spin += lever * impulse / booster.inertia
}

// There's one weight, so hanging it on a leg takes it off the other.
pub fn World.hang_weight(edit self, leg: Side?) {
  if leg != @weighted_leg() { @weight = leg.map(side => Weight(side, @booster)) }
}

pub fn World.weighted_leg(self) -> Side? { @weight?.side }

pub fn World.pull(edit self, point: Vector, hand: Vector) { @tether = Tether { point, hand } }

pub fn World.is_in_reach(self) -> Bool { @booster.pose.position.length() <= reach }

pub fn World.is_foot_down(self, side: Side) -> Bool {
  // It's within the deck's ends, and from 2 centimeters above it to 50 into it.
  spec foot = @booster.pose.to_world(xy(1.7 * side.sign, -3.1))
  spec spot = @barge.pose.to_local(foot)
  claim result == (spot.x.abs() <= 6.0 and -0.5 <= spot.y <= 0.02)

  barge.is_on_deck(@barge.pose, @booster.pose.to_world(booster.foot(side)))
}

pub fn World.is_standing(self) -> Bool { @is_foot_down(:left) and @is_foot_down(:right) }

pub fn World.has_wet_foot(self) -> Bool {
  Side.all.any(side => {
    foot = @booster.pose.to_world(booster.foot(side))
    foot.y < @sea.height_at(foot.x) and foot.x.abs() > barge.half_width
  })
}

// How far this point is above the deck, or above the sea if it's past the deck's end.
pub fn World.height_above_surface(self, point: Vector) -> F64 {
  spot = @barge.pose.to_local(point)
  if spot.x.abs() <= barge.half_width { spot.y } else { point.y - @sea.height_at(point.x) }
}

// About how far the exhaust can go from the engine's pivot before it meets the deck or the sea.
pub fn World.exhaust_room(self, engine: Engine) -> F64 {
  height = @height_above_surface(@booster.pose.to_world(booster.engine_pivot))
  max(0.0, height) / max(0.05, @thrust_direction(engine).y)
}

pub fn World.thrust_direction(self, engine: Engine) -> Vector {
  xy(0.0, 1.0).turned(@booster.pose.angle + engine.swivel.to_radians())
}

// The world as it will look a fraction of a step from now. Drawing this keeps the motion smooth on
// a screen whose frames don't line up with the steps.
pub fn World.glimpse(self, seconds: F64) -> World {
  var ahead = self
  ahead.sea.seconds += seconds
  ahead.barge.coast(seconds)
  ahead.booster.coast(seconds)
  ahead.tank.fuel.coast(seconds)
  if edit ahead.weight is some(hanging) { hanging.bob.coast(seconds) }
  ahead
}

pub fn World.slosh(self) -> Slosh { @tank.slosh(@booster) }

// The sway is the sideways speed of the nose, the tail or the fuel, whichever is the greatest.
// It leaves out the lean, since a booster with a weight on one leg has to lean to stay still.
pub fn World.sway(self) -> F64 {
  spec nose = @booster.part(xy(0.0, 3.7)).velocity.x.abs()
  spec tail = @booster.part(xy(0.0, -3.1)).velocity.x.abs()
  spec fuel = @slosh().speed.abs()

  // It's small only if all three are, and then it always is.
  claim every limit: F64 {
    (result <= limit) == (nose <= limit and tail <= limit and fuel <= limit)
  }

  nose_speed = @booster.part(booster.nose).velocity.x.abs()
  tail_speed = @booster.part(xy(0.0, -booster.leg_drop)).velocity.x.abs()
  max(max(nose_speed, tail_speed), @slosh().speed.abs())
}

fn World.thrust_load(self, engine: Engine) -> Load {
  // The force is the gauge's percentage of 28 newtons. It's off the hull's axis by just the swivel
  // that the gauge shows, and it acts at the nozzle's pivot.
  spec heading = xy(0.0, 1.0).turned(@booster.pose.angle + engine.swivel.to_radians())
  spec pivot = @booster.pose.to_world(xy(0.0, -2.2))
  claim identical(result.force, heading * (28.0 * engine.throttle / 100.0))
  claim identical(result.torque, (pivot - @booster.pose.position).cross(result.force))

  thrust = @thrust_direction(engine) * (booster.full_thrust * engine.throttle / 100.0)
  @booster.load_from(thrust, @booster.pose.to_world(booster.engine_pivot))
}

fn World.air_load(self) -> Load {
  // The air only ever slows a turn. It can't start one, or keep one going.
  claim if @booster.spin >= 0.0 { result.torque <= 0.0 }
  claim if @booster.spin <= 0.0 { result.torque >= 0.0 }

  drag = air_drag + air_rush_drag * @booster.velocity.length()
  Load { force: @booster.velocity * -drag, torque: @booster.spin * -air_spin_drag }
}

// The air can't right the booster or carry it home, since it doesn't know how it leans or where it
// is. It goes by the booster's speed and spin alone.
pub proof fn air_is_blind(one: World, other: World) {
  require identical(one.booster.velocity, other.booster.velocity)
  require identical(one.booster.spin, other.booster.spin)
  claim identical(one.air_load(), other.air_load())
}

// It's put this way round because a world that had lost its numbers would give NaN.
spec fn is_nothing(load: Load) -> Bool {
  not (load.force.x.abs() > 0.0 or load.force.y.abs() > 0.0 or load.torque.abs() > 0.0)
}

spec fn is_above_sea(sea: Sea, point: Vector) -> Bool { sea.height_at(point.x) - point.y < 0.0 }

fn World.water_load(self) -> Load {
  // The sea does nothing to a booster that's out of it.
  spec is_dry = every point in booster.floats { is_above_sea(@sea, @booster.part(point).position) }
  claim if is_dry { is_nothing(result) }

  var load = Load {}
  for point in booster.floats {
    invariant if is_dry { is_nothing(load) }

    part = @booster.part(point)
    wetness = (@sea.height_at(part.position.x) - part.position.y).clamp(0.0, 1.0)
    prove if is_dry { is_above_sea(@sea, part.position) }
    prove if is_above_sea(@sea, part.position) { wetness == 0.0 }
    force = (xy(0.0, buoyancy) - part.velocity * water_drag) * wetness
    prove if is_dry { is_nothing(Load { force }) }
    prove if is_dry { is_nothing(@booster.load_from(force, part.position)) }
    load += @booster.load_from(force, part.position)
  }

  load
}

fn World.barge_load(self) -> Load {
  // Nor does the barge to one that's above its deck.
  spec is_clear = every point in booster.corners {
    @barge.pose.to_local(@booster.pose.to_world(point)).y >= 0.0
  }

  claim if is_clear { is_nothing(result) }

  var load = Load {}
  for point in booster.corners {
    invariant if is_clear { is_nothing(load) }

    part = @booster.part(point)
    load += @booster.load_from(barge.support(@barge, part, landing_gear), part.position)
  }

  load
}

// The barge's friction only slows a slide, so by itself it would let a standing booster creep off a
// rocking deck. This is the part that keeps it in its place.
fn World.grip_load(self) -> Load {
  claim if not (@is_foot_down(:left) and @is_foot_down(:right)) { is_nothing(result) }

  if not @is_gripped() { return Load {} }
  base = @booster.pose.to_world(between_feet)
  stretch = @slipped_foothold() - @barge.pose.to_local(base).x
  force = xy(grip_stiffness * stretch, 0.0).turned(@barge.pose.angle)
  @booster.load_from(force, base)
}

// A booster that's dragged along the deck stays where it's put.
fn World.is_gripped(self) -> Bool { @is_standing() and @tether is none }

fn World.slipped_foothold(self) -> F64 {
  along = @barge.pose.to_local(@booster.pose.to_world(between_feet)).x
  if @is_gripped() { @foothold.clamp(along - grip_give, along + grip_give) } else { along }
}
