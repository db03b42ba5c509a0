import ../camera

// The first has its card at the side, and the second has it low in the sky.
test "the bubble keeps off the card, wherever on the deck the booster stands" {
  (size, corner, far_corner) = each(
    (xy(380.0, 304.0), xy(246.0, 59.0), xy(374.0, 200.0)),
    (xy(360.0, 412.0), xy(12.0, 64.0), xy(348.0, 175.0)),
  )

  view = Camera(camera.home, size.x, size.y)
  (near, far) = (view.to_world(corner), view.to_world(far_corner))
  card = Frame { left: near.x, right: far.x, bottom: far.y, top: near.y }
  rocket = Pose { position: xy(each(-4.3, 0.0, 3.4, 4.3), each(3.3, 4.1, 5.2)) }
  (pill, _) = bubble(view, "I needed those!", rocket, card)
  (low, high) = (pill.center - pill.size / 2.0, pill.center + pill.size / 2.0)
  expect high.x < card.left or high.y < card.bottom
  expect view.visible().left < low.x and high.x < view.visible().right
}
