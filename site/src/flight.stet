// The world, the engine and the autopilot, joined into one flight.
import ./body { gravity }
import ./booster { Side }
import ./engine { Engine, Order }
import ./guidance { Trim, hover_altitude }
import ./plan { Plan, Signs, calm_steps_needed, small_sway }
import ./readings { Readings }
import ./sea { Weather }
import ./tank { Baffles }
import ./vector { Vector }
import ./world { World }

// The pad reaches this far to each side of the middle of the deck.
pub const pad_radius = 2.4

pub type Flight {
  pub readonly world: World,
  pub readonly engine: Engine,
  pub readonly plan: Plan = Plan(),
  trim: Trim = Trim {},
  is_launch_asked: Bool = false,
}
  // Whatever the player does, the engine is never off unless both feet are on the deck.
  claim @engine.is_lit or (@world.is_foot_down(:left) and @world.is_foot_down(:right))
  claim @engine.is_lit == (@plan.phase != :landed)
  // The player can't touch the autopilot or its engine, and can't pick anything up and move it.
  claim every method except [step] {
    identical(@plan, old @plan)
      and identical(@engine, old @engine)
      and identical(@trim, old @trim)
      and identical(@world.booster.pose, old @world.booster.pose)
      and identical(@world.tank.fuel, old @world.tank.fuel)
      and identical(@world.barge, old @world.barge)
      and identical(@world.sea.swell, old @world.sea.swell)
      and identical(@world.sea.seconds, old @world.sea.seconds)
  }
  // Between steps, nothing but a poke changes the booster's speed or its spin.
  claim every method except [step, poke] { identical(@world.booster, old @world.booster) }
  // Nothing asks for a launch in the player's name.
  claim every method except [ask_for_launch] {
    if @is_launch_asked { old @is_launch_asked }
  }

pub fn Flight.new(baffles: Baffles, weather: Weather) -> Flight {
  claim result.plan == Plan()

  Flight {
    world: World(booster.leg_drop + hover_altitude, baffles, weather),
    engine: Engine.lit(100.0 * booster.full_mass * gravity / booster.full_thrust),
  }
}

pub fn Flight.step(edit self) {
  claim never panics

  // The autopilot acts only through the engine: nothing else of its has a say in what moves.
  claim identical(@world, stepped(old @world, old @engine))

  // The count that a landing waits for is a count of the world's own sway.
  claim if old @plan.phase == :hovering {
    @plan.calm_steps
      == if @world.sway() <= small_sway {
        min(old @plan.calm_steps + 1, calm_steps_needed)
      } else {
        0
      }
  }

  claim if old @plan.phase != :landing and @plan.phase == :landing {
    old @plan.phase == :hovering and @plan.calm_steps == calm_steps_needed
  }

  // Once that count is full, a landing begins exactly when the booster is hovering over the pad.
  claim if old @plan.phase == :hovering {
    (@plan.phase == :landing) == (@plan.calm_steps == 240 and is_on_its_mark(@world))
  }

  // It goes on for just as long as it's safe to.
  claim if old @plan.phase == :landing { (@plan.phase != :hovering) == is_safe_to_land(@world) }

  // The engine is never shut down beside the pad or at a tilt, or straight from a hover.
  claim if old @engine.is_lit and not @engine.is_lit {
    old @plan.phase == :landing and is_square_on_pad(@world)
  }

  // A landing counts the steps in a row with both feet down, and shuts down at just the nineteenth.
  claim if old @plan.phase == :landing and @plan.phase != :hovering {
    if not (@world.is_foot_down(:left) and @world.is_foot_down(:right)) {
      @plan.planted_steps == 0
    } else if old @plan.planted_steps < 18 {
      @engine.is_lit and @plan.planted_steps == old @plan.planted_steps + 1
    } else {
      not @engine.is_lit
    }
  }

  claim if old @plan.phase == :hovering { @plan.planted_steps == 0 }

  // A booster that's standing on both feet stays off, unless the player launches it.
  claim if not old @engine.is_lit and @world.is_foot_down(:left) and @world.is_foot_down(:right) {
    @engine.is_lit == old @is_launch_asked
  }

  before = @world.booster
  @world.step(@engine)
  now = Readings.of(@world)
  if not now.is_touching() { @trim = @trim.learning(before, now.booster, @engine) }
  @plan = @plan.next(signs_in(now, @is_launch_asked))
  @engine = @engine.obeying(order_for(@plan, now, @trim))
  if @plan.phase == :landed { @trim = Trim {} }
  @is_launch_asked = false
}

// What the physics alone makes of a world, with no autopilot in it.
pub fn stepped(world: World, engine: Engine) -> World {
  var next = world
  next.step(engine)
  next
}

// The engine has no say in what a step does to anything but the hull.
pub proof fn engine_moves_only_the_hull(world: World, engine: Engine, other_engine: Engine) {
  spec one = stepped(world, engine)
  spec other = stepped(world, other_engine)
  claim identical(one, World { ..other, booster: one.booster })
}

// The sea and the barge go their own way, so they can't calm down or come over to catch a booster.
pub proof fn barge_is_blind(one: World, other: World, engine: Engine) {
  require identical(one.sea, other.sea) and identical(one.barge, other.barge)
  claim identical(stepped(one, engine).sea, stepped(other, engine).sea)
  claim identical(stepped(one, engine).barge, stepped(other, engine).barge)
}

// These three have README.md's figures written out, apart from those that `signs_in` goes by.

spec fn is_on_its_mark(world: World) -> Bool {
  feet_above_deck = world.booster.pose.position.y - 3.1 - world.barge.pose.position.y
  world.booster.pose.position.x.abs() < 0.8 and (feet_above_deck - 3.2).abs() < 0.8
}

spec fn is_square_on_pad(world: World) -> Bool {
  tilt = world.booster.pose.angle - world.barge.pose.angle
  world.booster.pose.position.x.abs() < 2.4 and tilt.abs() < 0.4
}

spec fn is_safe_to_land(world: World) -> Bool {
  is_touching = world.is_foot_down(:left) or world.is_foot_down(:right)
  is_square_on_pad(world) and (is_touching or world.sway() <= 1.5)
}

fn signs_in(now: Readings, is_launch_asked: Bool) -> Signs {
  offset = now.booster.pose.position.x.abs()
  tilt = (now.booster.pose.angle - now.deck.pose.angle).abs()
  Signs {
    sway: now.sway,
    is_left_foot_down: now.is_left_foot_down,
    is_right_foot_down: now.is_right_foot_down,
    is_at_hover_point: offset < 0.8 and (now.altitude() - hover_altitude).abs() < 0.8,
    is_lined_up: offset < pad_radius and tilt < 0.4,
    is_launch_asked,
  }
}

fn order_for(plan: Plan, now: Readings, trim: Trim) -> Order {
  match plan.phase {
    :hovering => guidance.hover(now, trim)
    :landing => guidance.descend(now, trim)
    :landed => :shut_down
  }
}

// The rest is what the player can do.

pub fn Flight.ask_for_launch(edit self) { @is_launch_asked = true }
pub fn Flight.poke(edit self, point: Vector, finger: Vector) { @world.poke(point, finger) }
pub fn Flight.pull(edit self, point: Vector, hand: Vector) { @world.pull(point, hand) }
pub fn Flight.let_go(edit self) { @world.tether = none }
pub fn Flight.hang_weight(edit self, leg: Side?) { @world.hang_weight(leg) }
pub fn Flight.fit_baffles(edit self, baffles: Baffles) { @world.tank.baffles = baffles }
pub fn Flight.set_weather(edit self, weather: Weather) { @world.sea.weather = weather }
