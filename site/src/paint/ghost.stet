// The ghost is a blue wash with a bright edge.
import browser
import ../body { Pose }
import ../booster { Side }
import ../engine { Engine }
import ../vector { xy }
import ../world { World }
import ./face
import ./flame
import ./props
import ./rocket
import ./strokes { Pen, circle, fill, line, polygon, stroke, trace, within }

const wash = "rgb(90 170 255 / 0.22)"
const deep_wash = "rgb(40 110 255 / 0.36)"

// This is style.css's --ghost.
const edge_color = "#7cc8ff"

// The ghost at the very moment of a frame.
pub data Apparition { world: World, engine: Engine }

// The ghost is painted behind the booster, and then again faintly in front. So it's clear against
// the sky, and where the two overlap, both show.
pub fn faintly(pen: Pen, paint: fn()) {
  pen.global_alpha = 0.6
  paint()
  pen.global_alpha = 1
}

pub fn body(pen: Pen, ghost: Apparition) {
  within(pen, ghost.world.booster.pose, () => {
    nozzle_pose = Pose { position: booster.engine_pivot, angle: ghost.engine.swivel.to_radians() }
    within(pen, nozzle_pose, () => engine(pen, ghost))
    for side in Side.all { leg(pen, side) }
    rocket.trace_hull(pen)
    haunt(pen)
    circle(pen, face.porthole_center, face.porthole_radius)
    edge(pen)
    tank(pen, ghost.world)
  })
}

fn engine(pen: Pen, ghost: Apparition) {
  if ghost.engine.is_lit {
    room = max(0.0, ghost.world.exhaust_room(ghost.engine) - flame.nozzle_length)
    length = flame.length_of(ghost.engine, room) * flame.flicker_at(ghost.world.sea.seconds)
    flame.tongue(pen, flame.outer_width, length, deep_wash)
    edge(pen)
    flame.tongue(pen, 0.22, 0.55 * length, "rgb(225 245 255 / 0.55)")
  }

  polygon(pen, flame.nozzle, wash)
  edge(pen)
}

fn leg(pen: Pen, side: Side) {
  pen.save()
  pen.scale(side.sign, 1)
  rocket.trace_right_fin(pen)
  haunt(pen)
  rocket.trace_right_foot(pen)
  haunt(pen)
  pen.restore()
}

fn tank(pen: Pen, world: World) {
  pen.save()
  rocket.trace_window(pen)
  edge(pen)
  pen.clip()
  surface = rocket.fuel_surface(world.slosh().offset, world.sea.seconds)
  polygon(pen, rocket.fuel_outline(surface), deep_wash)
  trace(pen, surface)
  edge(pen)
  for x in rocket.baffle_places(world.tank.baffles) {
    line(pen, [xy(x, rocket.tank_floor), xy(x, 0.85)], 0.06, edge_color)
  }

  pen.restore()
}

pub fn weight(pen: Pen, world: World) {
  hanging = world.weight else return
  (cord, pose) = props.rigging(hanging, world.booster.pose)
  trace(pen, cord)
  edge(pen)
  within(pen, pose, () => {
    polygon(pen, props.weight_outline, deep_wash)
    edge(pen)
  })
}

// It runs to the booster's knob, and is wide enough to show behind the booster's elastic.
pub fn tether(pen: Pen, world: World) {
  elastic = world.tether else return
  hook = world.booster.pose.to_world(elastic.point)
  line(pen, [hook, elastic.hand], 0.3, deep_wash)
  stroke(pen, 0.08, edge_color)
  circle(pen, hook, props.hook_radius)
  haunt(pen)
}

// These two finish a shape that has just been traced.

fn haunt(pen: Pen) {
  fill(pen, wash)
  edge(pen)
}

// The dark rim keeps it in sight against the sun and the booster's hull.
fn edge(pen: Pen) {
  stroke(pen, 0.1, "rgb(20 60 170 / 0.5)")
  stroke(pen, 0.05, edge_color)
}
