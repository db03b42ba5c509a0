test "a wide screen shows more sea, and a tall one more sky" {
  expect Camera(home, 1200.0, 600.0).visible() == Frame { ..home, left: -15.0, right: 15.0 }
  expect Camera(home, 300.0, 600.0).visible() == Frame { ..home, top: 28.0 }
}

test "the frame grows to keep a straying booster in sight, and then comes home" {
  away = home.following(xy(20.0, 15.0), 10.0)
  expect away.left == home.left and away.right > 24.0 and away.top > 19.0
  expect away.following(xy(0.0, 7.0), 10.0).right.is_near(home.right, 1e-6)
}
