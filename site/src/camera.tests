test "a wide screen shows more sea, and a tall one more sky" {
  expect Camera(home, 1200.0, 600.0).picture() == Bounds { ..home.bounds, left: -15.0, right: 15.0 }
  expect Camera(home, 300.0, 600.0).picture() == Bounds { ..home.bounds, top: 28.0 }
}

test "the view grows to keep a straying booster in sight, and then comes home" {
  away = home.following(Particle { position: xy(20.0, 15.0) }, 10.0)
  expect away.bounds.left == home.bounds.left
    and away.bounds.right > 24.0
    and away.bounds.top > 19.0
  expect away.following(Particle { position: xy(0.0, 7.0) }, 10.0).bounds.right
    .is_near(home.bounds.right, 1e-6)
}

test "the view keeps up with a booster that's moving fast" {
  var view = home, rocket = Particle { position: xy(0.0, 7.0), velocity: xy(12.0, 0.0) }
  for _ in 0..120 {
    rocket.coast(1.0 / 60.0)
    view = view.following(rocket, 1.0 / 60.0)
    expect view.bounds.right > rocket.position.x + 3.7
  }
}

test "an arrow at the nearest edge points to whatever is out of the picture" {
  // This has 20 pixels to a meter, and shows from -7.5 to 7.5 across and from -2 to 13 up.
  camera = Camera(home, 300.0, 300.0)
  expect [xy(7.5, 13.0), xy(-7.5, -2.0), xy(0.0, 7.0)].all(place => camera.arrow_to(place) is none)
  expect camera.arrow_to(xy(7.6, 8.0)) == Arrow { pixel: xy(282.0, 100.0), degrees: 0.0 }
  expect camera.arrow_to(xy(-40.0, 3.0)) == Arrow { pixel: xy(18.0, 200.0), degrees: 180.0 }
  expect camera.arrow_to(xy(0.0, -2.1)) == Arrow { pixel: xy(150.0, 282.0), degrees: 90.0 }
  expect camera.arrow_to(xy(17.5, 23.0)) == Arrow { pixel: xy(282.0, 18.0), degrees: -45.0 }
}
