test "a wide screen shows more sea, and a tall one more sky" {
  expect Camera(home, 1200.0, 600.0).visible() == Frame { ..home, left: -15.0, right: 15.0 }
  expect Camera(home, 300.0, 600.0).visible() == Frame { ..home, top: 28.0 }
}

test "the frame grows to keep a straying booster in sight, and then comes home" {
  away = home.following(Particle { position: xy(20.0, 15.0) }, 10.0)
  expect away.left == home.left and away.right > 24.0 and away.top > 19.0
  expect away.following(Particle { position: xy(0.0, 7.0) }, 10.0).right.is_near(home.right, 1e-6)
}

test "the frame keeps up with a booster that's moving fast" {
  var frame = home, rocket = Particle { position: xy(0.0, 7.0), velocity: xy(12.0, 0.0) }
  for _ in 0..120 {
    rocket.coast(1.0 / 60.0)
    frame = frame.following(rocket, 1.0 / 60.0)
    expect frame.right > rocket.position.x + 3.7
  }
}

test "an arrow at the nearest edge points to whatever is out of the picture" {
  // This has 20 pixels to a meter, and shows from -7.5 to 7.5 across and from -2 to 13 up.
  view = Camera(home, 300.0, 300.0)
  expect [xy(7.5, 13.0), xy(-7.5, -2.0), xy(0.0, 7.0)].all(place => view.arrow_to(place) is none)
  expect view.arrow_to(xy(7.6, 8.0)) == Arrow { pixel: xy(282.0, 100.0), degrees: 0.0 }
  expect view.arrow_to(xy(-40.0, 3.0)) == Arrow { pixel: xy(18.0, 200.0), degrees: 180.0 }
  expect view.arrow_to(xy(0.0, -2.1)) == Arrow { pixel: xy(150.0, 282.0), degrees: 90.0 }
  expect view.arrow_to(xy(17.5, 23.0)) == Arrow { pixel: xy(282.0, 18.0), degrees: -45.0 }
}

test "boxes overlap only if they share both a column and a row" {
  box = Frame.around([xy(4.0, 1.0), xy(2.0, 3.0), xy(3.0, 2.0)])
  expect box == Frame { left: 2.0, right: 4.0, bottom: 1.0, top: 3.0 }
  for across in -3..=3 {
    for up in -3..=3 {
      (x, y) = (F64(across), F64(up))
      other = box + Frame { left: x, right: x, bottom: y, top: y }
      expect box.overlaps(other) == (across.abs() < 2 and up.abs() < 2)
      expect box.distance_across(other) == x.abs() - 2.0
      expect box.has(xy(3.0 + x, 2.0 + y)) == (across == 0 and up == 0)
    }
  }
}
