test "a pose converts a point both ways" {
  pose = Pose { position: xy(10.0, 1.0), angle: pi / 2.0 }
  expect (pose.to_world(xy(0.0, 3.0)) - xy(7.0, 1.0)).length() < 1e-9
  expect (pose.to_local(xy(7.0, 1.0)) - xy(0.0, 3.0)).length() < 1e-9
}

test "a push to the right above the center turns a body clockwise" {
  var body = Body { pose: Pose {} }
  body.step(body.load_from(xy(120.0, 0.0), xy(0.0, 2.0)), 2.0, 4.0)
  expect body.velocity.x.is_near(0.5, 1e-9) and body.spin.is_near(-0.5, 1e-9)
}

test "a particle falls about 4.9 meters in its first second" {
  var stone = Particle { position: Vector {} }
  for _ in 0..steps_per_second { stone.step(Vector {}, 3.0) }
  expect stone.position.y.is_near(-4.9, 0.05)
}

expect wrapped(tau + 0.25).is_near(0.25, 1e-9) and wrapped(pi + 0.25).is_near(0.25 - pi, 1e-9)
