// One whole picture, from the back to the front.
import browser
import ../body { Pose }
import ../booster { Side }
import ../bounds { Bounds }
import ../camera { Camera }
import ../effects { Speck }
import ../flight { Flight }
import ../world { World }
import ./deck
import ./face
import ./flame
import ./ghost { Apparition }
import ./strokes { Pen, within }
import ./props
import ./rocket
import ./scenery
import ./specks

// `sharpness` is the number of the canvas's pixels in one of the page's.
pub fn aim(pen: Pen, camera: Camera, sharpness: F64) {
  scale = camera.pixels_per_meter * sharpness
  pen.set_transform(scale, 0, 0, -scale, camera.origin.x * sharpness, camera.origin.y * sharpness)
  pen.line_cap = :round
  pen.line_join = :round
}

// `world` is the flight's, moved on to the very moment of this frame.
pub fn paint(
  pen: Pen,
  picture: Bounds,
  flight: Flight,
  world: World,
  drifting: [Speck],
  rival: Apparition?,
) {
  scenery.sky(pen, picture, world.sea.seconds)
  scenery.far_sea(pen, picture, world.sea)
  within(pen, world.barge.pose, () => deck.cargo(pen, world.sea.seconds))
  specks.smoke(pen, drifting)
  if rival is some(seen) { ghost.body(pen, seen) }
  within(pen, world.booster.pose, () => paint_booster(pen, flight, world))
  if rival is some(seen) { ghost.faintly(pen, () => ghost.body(pen, seen)) }
  within(pen, world.barge.pose, () => deck.hull(pen, flight.plan.phase != :hovering))
  if rival is some(seen) { ghost.weight(pen, seen.world) }
  if world.weight is some(weight) { props.weight(pen, weight, world.booster.pose) }
  if rival is some(seen) { ghost.faintly(pen, () => ghost.weight(pen, seen.world)) }
  scenery.near_sea(pen, picture, world.sea)
  specks.others(pen, drifting)
  if rival is some(seen) { ghost.tether(pen, seen.world) }
  if world.tether is some(tether) { props.tether(pen, tether, world.booster.pose) }
}

fn paint_booster(pen: Pen, flight: Flight, world: World) {
  seconds = world.sea.seconds
  room = world.exhaust_room(flight.engine)
  within(pen, Pose { position: booster.engine_pivot }, () => {
    flame.engine(pen, flight.engine, max(0.0, room - flame.nozzle_length), seconds)
  })

  for side in Side.all { rocket.leg(pen, side, flight.world.is_foot_down(side)) }
  rocket.hull(pen)
  rocket.tank(pen, world.slosh().offset, world.tank.baffles, seconds)
  within(pen, Pose { position: face.porthole_center }, () => face.porthole(pen, flight))
}
