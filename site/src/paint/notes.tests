import ../camera

// The first has its card at the side, and the second has it low in the sky.
test "the bubble keeps off the card, wherever on the deck the booster stands" {
  (size, corner, far_corner) = each(
    (xy(380.0, 304.0), xy(246.0, 59.0), xy(374.0, 200.0)),
    (xy(360.0, 412.0), xy(12.0, 64.0), xy(348.0, 175.0)),
  )

  view = Camera(camera.home, size.x, size.y)
  (near, far) = (view.to_world(corner), view.to_world(far_corner))
  card = Frame { left: near.x, right: far.x, bottom: far.y, top: near.y }
  rocket = Pose { position: xy(each(-4.3, 0.0, 3.4, 4.3), each(3.3, 4.1, 5.2)) }
  pill = bubble(view, "I needed those!", rocket, card, hints(view, Kind.all, rocket)).pill
  (low, high) = (pill.center - pill.size / 2.0, pill.center + pill.size / 2.0)
  expect high.x < card.left or high.y < card.bottom
  expect view.visible().left < low.x and high.x < view.visible().right
}

// Points all round the bubble's pill and its tail.
fn outline_of(speech: Bubble) -> List<Vector> {
  [tip, one, other] = speech.tail() else panic("a tail has three corners")
  (center, half) = (speech.pill.center, speech.pill.size / 2.0)
  List.filled_by(41, i => F64(i) / 40.0).flat_map(along => {
    across = 2.0 * along - 1.0
    [
      tip + (one - tip) * along,
      tip + (other - tip) * along,
      center + xy(across * half.x, half.y),
      center + xy(across * half.x, -half.y),
    ]
  })
}

test "the bubble and its tail keep off the hints, which all stay for a landing on the pad" {
  (size, corner, far_corner) = each(
    (xy(644.0, 310.0), xy(478.0, 59.0), xy(638.0, 174.0)),
    (xy(440.0, 280.0), xy(306.0, 59.0), xy(434.0, 174.0)),
    (xy(390.0, 516.0), xy(27.0, 64.0), xy(363.0, 161.0)),
    (xy(360.0, 412.0), xy(12.0, 64.0), xy(348.0, 175.0)),
    (xy(920.0, 717.0), xy(143.0, 646.0), xy(777.0, 707.0)),
  )

  view = Camera(camera.home, size.x, size.y)
  (near, far) = (view.to_world(corner), view.to_world(far_corner))
  card = Frame { left: near.x, right: far.x, bottom: far.y, top: near.y }
  for across in -9..=9 {
    for (height, angle) in [(3.3, 0.1), (4.1, 0.0), (4.9, -0.1), (7.3, 0.65), (7.3, -0.65)] {
      rocket = Pose { position: xy(0.5 * F64(across), height), angle }
      is_landed = height < 5.0
      (shown, speech) =
        arranged(view, Kind.all, "Still upright.", rocket, if is_landed { card } else { none })
      if is_landed and across.abs() <= 4 { expect shown.size == 3 }
      for point in outline_of(speech else panic("there's no bubble")) {
        for hint in shown {
          (offset, half) = (point - hint.pill.center, hint.pill.size / 2.0)
          expect offset.x.abs() > half.x or offset.y.abs() > half.y
        }
      }
    }
  }
}
