// A weight that hangs by a cord from one of the booster's feet.
import ./barge { Cushion }
import ./body { Body, Load, Particle }
import ./booster { Side }
import ./vector { Vector, xy }

pub const radius = 0.36

// On a longer cord the weight would swing at the fuel's own pace, and calm a bare tank for it.
pub const cord_length = 0.85

const mass = 0.2
const cord_stiffness = 40.0
const cord_damping = 2.0
const air_drag = 0.15
const cushion = Cushion { stiffness: 60.0, damping: 3.0 }

// With less, the weight's swing outlasts a baffled tank's slosh. With more, a bare tank weaves for
// too long. settling.tests has both limits.
const knot_friction = 0.26

pub data Weight { side: Side, bob: Particle }

// It starts out beside the foot and drops from there, so it's never inside the deck.
pub fn Weight.new(side: Side, rocket: Body) -> Weight {
  Weight { side, bob: rocket.part(booster.foot(side) + xy(0.75 * side.sign, radius)) }
}

// Moves the weight by one step, and returns how it pulls on the booster.
pub fn Weight.step(edit self, rocket: Body, deck: Body) -> Load {
  foot = rocket.part(booster.foot(@side))
  cord = @bob.position - foot.position
  drift = @bob.velocity - foot.velocity
  stretch = cord.length() - cord_length
  tension = if stretch > 0.0 {
    max(0.0, cord_stiffness * stretch + cord_damping * drift.dot(cord.direction()))
  } else {
    0.0
  }

  pull = cord.direction() * tension + xy(drift.x * knot_friction, 0.0)
  underside = Particle { ..@bob, position: @bob.position - xy(0.0, radius) }
  @bob.step(barge.support(deck, underside, cushion) - pull - @bob.velocity * air_drag, mass)
  rocket.load_from(pull, foot.position)
}
