import test_tabs { BrowserTab, TestColor, css, wait }
import ./canvas { color_at, cream, pixel_of }
import ./keys { commands }
import ./vector { Vector, xy }
import ./visitor { chosen, comes_to, earned, headline, is_pressed, open_steady_toy, point, reading }

with test_tabs

const sun = TestColor { r: 255, g: 240, b: 196, a: 255 }

fn tap(tab: BrowserTab, x: F64, y: F64) {
  point(tab, x, y)
  tab.pointer_down()
  tab.pointer_up()
}

fn drag_finger(tab: BrowserTab) {
  (from, to) = (pixel_of(tab, 0.0, 7.5), pixel_of(tab, 5.0, 7.5))
  tab.finger_down(css("#stage"), from.0, from.1)
  tab.finger_move(css("#stage"), to.0, to.1)
}

test "a tap on the nose's right side knocks it left, and the nozzle answers to the right" {
  tab = open_steady_toy()
  tap(tab, 0.4, 10.5)
  wait(200ms)
  expect (headline(tab), reading(tab, "swivel")) == ("Fighting for balance", "20° right")
}

test "a swipe through the nose flicks it, and a tap on the sky does nothing" {
  tab = open_steady_toy()
  tap(tab, -4.0, 10.5)
  wait(100ms)
  expect headline(tab) == "Coming down"
  tab.pointer_down()
  point(tab, 4.0, 10.5)
  tab.pointer_up()
  wait(200ms)
  expect (headline(tab), reading(tab, "swivel")) == ("Fighting for balance", "20° left")
}

test "a tap on a leg hangs the weight there, and another takes it off" {
  tab = open_steady_toy()
  tap(tab, 1.7, 4.5)
  expect chosen(tab)[0] == "Right"
  tap(tab, 1.7, 4.5)
  expect chosen(tab)[0] == "None"
}

test "a drag holds the booster aside until it's let go, though a tug was under way" {
  set_time_limit(120s)
  tab = open_steady_toy()
  tab.click("Tug left")
  point(tab, 0.0, 7.5)
  expect tab.attribute(css("#stage"), "data-cursor") == "over"
  tab.pointer_down()
  point(tab, 5.0, 7.5)
  expect comes_to(tab, "Steady, but off its mark", within: 15s)
  wait(5s)
  expect headline(tab) == "Steady, but off its mark"
  tab.pointer_up()
  expect comes_to(tab, "Landed", within: 20s)
}

test "a drag that's interrupted lets go" {
  set_time_limit(120s)
  tab = open_steady_toy()
  drag_finger(tab)
  expect comes_to(tab, "Steady, but off its mark", within: 15s)
  tab.cancel_touch()
  expect comes_to(tab, "Landed", within: 20s)
}

test "a second finger doesn't take over a drag, or end it" {
  set_time_limit(120s)
  tab = open_steady_toy()
  drag_finger(tab)
  (x, y) = pixel_of(tab, -1.7, 4.5)
  tab.finger_down(css("#stage"), x, y, finger: 2)
  tab.finger_up(finger: 2)
  expect chosen(tab)[0] == "None"
  expect comes_to(tab, "Steady, but off its mark", within: 15s)
  tab.finger_up()
  expect comes_to(tab, "Landed", within: 20s)
}

test "a press isn't taken for a drag because the view has moved under it" {
  set_time_limit(120s)
  tab = open_steady_toy()
  (x, y) = pixel_of(tab, 0.0, 7.5)
  point(tab, 0.0, 7.5)
  tab.pointer_down()
  for _ in 0..4 {
    tab.press("shift+right")
    wait(1s)
  }

  for (slip, is_drag) in [(1.0, false), (-60.0, true)] {
    tab.point_at(css("#stage"), x + slip, y)
    wait(100ms)
    expect (color_at(tab, xy(x + slip, y)) == cream) == is_drag
  }
}

// A toy whose booster is being held aside by a pointer that then keeps still.
fn open_held_toy() -> BrowserTab {
  tab = open_steady_toy()
  point(tab, 0.0, 7.5)
  tab.pointer_down()
  point(tab, 5.0, 7.5)
  tab
}

test "a tug during a drag doesn't drop the elastic that the pointer is holding" {
  set_time_limit(120s)
  tab = open_held_toy()
  tab.press("shift+right")
  expect comes_to(tab, "Steady, but off its mark", within: 15s)
}

test "no key ends a drag" {
  set_time_limit(120s)
  tab = open_held_toy()

  // Twelve presses bring each switch, the weight and the baffles back to where they began.
  for command in commands {
    for _ in 0..12 { tab.press(command.keys) }
  }

  tab.press("escape")
  expect comes_to(tab, "Steady, but off its mark", within: 20s)
  tab.pointer_up()
  expect comes_to(tab, "Landed", within: 20s)
}

// How many pixels of the knob there are from this one on, going this way.
fn knob_run(tab: BrowserTab, from: Vector, way: Vector) -> Int {
  var count = 0, at = from
  while color_at(tab, at) == cream {
    count += 1
    at += way
  }

  count
}

fn expect_knob_centered_on(tab: BrowserTab, pixel: Vector) {
  for way in [xy(1.0, 0.0), xy(0.0, 1.0)] {
    (ahead, behind) = (knob_run(tab, pixel, way), knob_run(tab, pixel, -way))
    expect ahead > 0 and (ahead - behind).abs() <= 1
  }
}

// Drags the booster's middle to this point, and returns the pixel where the pointer then is.
fn drag_to(tab: BrowserTab, x: F64, y: F64) -> Vector {
  point(tab, 0.0, 7.3)
  tab.pointer_down()
  (across, down) = pixel_of(tab, x, y)
  tab.point_at(css("#stage"), across.floor() + 0.5, down.floor() + 0.5)
  xy(across.floor() + 0.5, down.floor() + 0.5)
}

// The sun keeps still in the world, so the pixel of its right edge shows where the view is.
fn sun_edge(tab: BrowserTab) -> Int {
  (_, y) = pixel_of(tab, 0.0, 2.9)
  var x = 300
  while color_at(tab, xy(F64(x), y)) != sun { x -= 1 }
  x
}

test "the knob stays under a pointer that keeps still, and the hold ends in a stalemate" {
  set_time_limit(120s)
  tab = open_steady_toy()
  at_home = sun_edge(tab)
  pixel = drag_to(tab, 8.0, 7.3)
  wait(4s)
  expect_knob_centered_on(tab, pixel)
  tab.point_at(css("#stage"), pixel.x + 1.0, pixel.y)
  wait(100ms)
  expect_knob_centered_on(tab, pixel + xy(1.0, 0.0))

  expect comes_to(tab, "Steady, but off its mark", within: 20s)
  expect earned(tab).has("Stalemate")
  wait(5s)
  at_rest = sun_edge(tab)
  wait(2s)
  expect at_rest < at_home - 50 and (sun_edge(tab) - at_rest).abs() <= 1
  tab.pointer_up()
  expect comes_to(tab, "Landed", within: 20s)
}

test "the knob is under the pointer in each frame, whatever moves the view" {
  set_time_limit(120s)
  tab = open_steady_toy()
  pixel = drag_to(tab, each(7.0, -7.0), 9.0)
  for frame in 0..24 {
    if frame == 8 or frame == 12 { tab.press("right") }
    if frame == 16 { tab.resize(1400, 700) }
    if frame == 20 { tab.press("s") }
    wait(100ms)
    expect_knob_centered_on(tab, pixel)
  }
}

test "a pause in the middle of a drag keeps the knob under the pointer, and the booster still" {
  set_time_limit(120s)
  tab = open_steady_toy()
  pixel = drag_to(tab, 8.0, 7.3)
  wait(2s)
  tab.press("p")
  before = tab.texts(css(".reading"))
  for height in [800, 700] {
    tab.resize(1280, height)
    wait(1s)
    expect_knob_centered_on(tab, pixel)
    expect tab.texts(css(".reading")) == before and is_pressed(tab, "Pause")
  }
}

test "the knob goes with the pointer to a far corner of a wide scene" {
  set_time_limit(120s)
  tab = open_steady_toy()
  tab.resize(1920, 800)
  pixel = drag_to(tab, -15.5, 10.0)
  wait(100ms)
  expect_knob_centered_on(tab, pixel)
}

test "the cursor goes by what's under it now, though the view has moved since it did" {
  set_time_limit(120s)
  tab = open_steady_toy()
  tab.click("Pause")
  point(tab, 0.0, 7.3)
  for (width, cursor) in [(1280, "over"), (1700, "free"), (1280, "over")] {
    tab.resize(width, 800)
    wait(100ms)
    expect tab.attribute(css("#stage"), "data-cursor") == cursor
  }
}
