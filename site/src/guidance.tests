import ./booster { Side }
import ./world { World }

test "the booster leans away from a weight, with its flame still pointing down" (leg: Side) {
  var world = World(6.3, 3, :glassy), motor = Engine.lit(56.0), trim = Trim {}
  world.hang_weight(leg)
  for _ in 0..120 * 30 {
    before = world.booster
    world.step(motor)
    trim = trim.learning(before, world.booster, motor)
    motor = motor.obeying(hover(Readings.of(world), trim))
  }

  // The foot is 1.7 across from the engine's pivot and 0.9 below it. The fuel is 2.45 above it, and
  // runs 1.45 sin a to the low side. So the torques about the pivot balance at 4.5 degrees, where
  // 0.2 * (1.7 cos a + 0.9 sin a) = (2.2 + 0.6 * (2.45 + 1.45)) sin a.
  lean = world.booster.pose.angle.to_degrees()
  expect (lean * leg.sign).is_near(4.5, 0.2)
  expect (lean + motor.swivel).abs() < 0.2
  expect world.booster.pose.position.x.abs() < 0.3 and trim.weight.is_near(0.2 * gravity, 0.1)
}
