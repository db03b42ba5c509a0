import ./sea { Weather }

const level = Body { pose: Pose { position: xy(0.0, 1.0) } }
const cushion = Cushion { stiffness: 100.0, damping: 10.0 }

fn support_at(x: F64, y: F64, velocity: Vector = Vector {}) -> Vector {
  support(level, Particle { position: xy(x, y), velocity }, cushion)
}

test "a point is on deck only where the deck is" {
  expect is_on_deck(level.pose, xy(each(-6.0, 0.0, 6.0), each(0.9, 1.0, 1.01)))
  expect not is_on_deck(level.pose, each(xy(0.0, 1.03), xy(6.1, 1.0), xy(-6.1, 1.0), xy(0.0, 0.4)))
}

test "a tilted deck is higher at one end" {
  tilted = Pose { position: xy(0.0, 1.0), angle: 0.1 }
  expect is_on_deck(tilted, xy(5.0, 1.5)) and is_on_deck(tilted, xy(-5.0, 0.5))
  expect not is_on_deck(tilted, xy(-5.0, 1.0))
}

test "the deck pushes up and grips, the ends push up and out, and neither pulls" {
  expect support_at(0.0, 0.75) == xy(0.0, 25.0)
  expect support_at(0.0, 0.75, velocity: xy(9.0, 0.0)) == xy(-25.0, 25.0)
  expect (support_at(-6.5, 0.0) - xy(-16.0, 12.0)).length() < 1e-9
  expect support_at(0.0, 0.75, velocity: xy(0.0, 9.0)) == Vector {}
  expect support_at(0.0, 1.1) == Vector {} and support_at(6.8, 0.0) == Vector {}
}

test "the barge rocks in every weather, and never by more than 10 degrees" (weather: Weather) {
  var sea = Sea(weather), steepest = 0.0
  for _ in 0..6000 {
    sea.step()
    steepest = max(steepest, afloat_on(sea).angle.abs().to_degrees())
  }

  expect 0.5 < steepest < 10.0
}
