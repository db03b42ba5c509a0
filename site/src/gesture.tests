import ./ruler { place_of, rotated }
import ./scenes { scenes_from }

// The booster's center is at (0, 8), to within the height of a glassy sea.
fn still() -> World { World(7.0, 0, :glassy) }

// This view shows a meter as one pixel.
const fixed_view = Camera { origin: Vector {}, pixels_per_meter: 1.0, width: 15.0, height: 15.0 }

fn touch(x: F64, y: F64, seconds: F64 = 0.0) -> Touch {
  Touch { pixel: xy(x, -y), camera: fixed_view, seconds }
}

// All the mischief that comes of pressing at the first touch and releasing at the last.
fn play(world: World, touches: [Touch]) -> List<Mischief> {
  var deeds = List<Mischief>()
  (first, opening) = begin(world, touches[0])
  var gesture = first
  if opening is some(deed) { deeds.push(deed) }
  for next in touches[1..] {
    (later, outcome) = gesture.moved(world, next)
    gesture = later
    if outcome is some(deed) { deeds.push(deed) }
  }

  deeds + gesture.released(world, touches[touches.size - 1])
}

test "a tap on the nose pokes it away from the finger, even if the finger slips a little" {
  expect play(still(), [touch(-0.2, 11.9)]) == [:poke(booster.nose, xy(7.0, 0.0))]
  expect play(still(), [touch(0.2, 11.9), touch(0.0, 11.9)]) == [:poke(booster.nose, xy(-7.0, 0.0))]
}

test "a tap on the nose's left pokes it right, though the nose swings past before the finger lifts" {
  var world = still()
  (gesture, _) = begin(world, touch(-0.2, 11.9))
  world.booster.pose.position.x = -0.3
  expect gesture.released(world, touch(-0.2, 11.9, seconds: 0.12))
    == [:poke(booster.nose, xy(7.0, 0.0))]
}

test "a tap pushes the place that was pressed away from the finger, wherever it's gone since" (
  seed: u32,
  side: Side,
) {
  worlds = scenes_from(seed).map(scene => World { ..scene.world, weight: none })
  for index in 1..worlds.size {
    (pressed, lifted, height) = (worlds[index - 1], worlds[index], F64(index % 6) - 2.0)
    at = place_of(pressed.booster, xy(0.3 * side.sign, height))
    (gesture, _) = begin(pressed, touch(at.x, at.y))
    [:poke(point, finger)] = gesture.released(lifted, touch(at.x, at.y, seconds: 0.1))
      else panic("a tap should be one poke")

    expect point.y.is_near(height, 1e-9)
    expect rotated(finger.direction(), -lifted.booster.pose.angle).x.is_near(-side.sign, 1e-9)
  }
}

test "a slow drag pulls and lets go, and a quick one ends in a flick" {
  pull = Mischief.pull(Vector {}, xy(2.0, 8.0))
  expect play(still(), [touch(0.0, 8.0), touch(2.0, 8.0, seconds: 1.0)]) == [pull, :let_go]
  expect play(still(), [touch(0.0, 8.0), touch(2.0, 8.0, seconds: 0.1)])
    == [pull, :let_go, :poke(Vector {}, xy(4.5, 0.0))]
}

test "a swipe that jumps right over the booster pokes it once" {
  swipe = [touch(5.0, 8.0), touch(-5.0, 8.0, seconds: 2.0), touch(5.0, 8.0, seconds: 3.0)]
  expect play(still(), swipe) == [:poke(Vector {}, xy(-2.5, 0.0))]
}

test "a tap or a swipe that misses does nothing" {
  expect play(still(), [touch(4.0, 8.0)]).is_empty()
  expect play(still(), [touch(4.0, 13.0), touch(-4.0, 13.0, seconds: 0.1)]).is_empty()
}

test "a tap on a leg hangs the weight there, or takes it off" {
  var world = still()
  expect play(world, [touch(-1.7, 5.0)]) == [:hang(:left)]
  world.hang_weight(:left)
  expect play(world, [touch(-1.7, 5.0)]) == [:hang(none)]
  expect play(world, [touch(-3.1, 5.3)]) == [:hang(none)]
  expect play(world, [touch(1.7, 5.0)]) == [:hang(:right)]
}

test "a tap halfway up a leg hangs the weight too" {
  expect play(still(), [touch(-1.4, 6.7)]) == [:hang(:left)]
  expect play(still(), [touch(1.2, 6.7)]) == [:hang(:right)]
}

test "the targets turn with the booster" {
  var world = still()
  world.booster.pose.angle = 1.5
  expect part_at(world, xy(0.0, 11.5)) is none
  expect part_at(world, xy(-3.5, 8.0)) is some(:hull(point)) and point.y > 3.4
}

test "a tap, a flick and a miss mean the same however the view moves meanwhile" (
  across: i8,
  up: i8,
) {
  (first, last) = each(
    (touch(-0.25, 9.0), touch(-0.125, 9.0, seconds: 0.1)),
    (touch(0.0, 9.0), touch(0.5, 9.25, seconds: 0.1)),
    (touch(-3.0, 9.0), touch(-3.125, 9.0, seconds: 0.1)),
  )

  panned = Touch { ..last, camera: Camera { ..fixed_view, origin: xy(F64(across), F64(up)) } }
  pokes = [last, panned].map(end => play(still(), [first, end]).filter(deed => deed is :poke(_, _)))

  // A view that slides the booster right under a swiping finger does make a hit.
  if part_at(still(), first.place()) is none and panned.place().x.abs() < 1.5 { return }
  expect pokes[1] == pokes[0]
}
