import test_tabs { BrowserTab, TestColor, css, wait }
import ./keys { commands }
import ./visitor { chosen, comes_to, headline, open_steady_toy, pixel_of, reading }

with test_tabs

const elastic_knob = TestColor { r: 255, g: 244, b: 220, a: 255 }

fn point(tab: BrowserTab, x: F64, y: F64) {
  (across, down) = pixel_of(tab, x, y)
  tab.point_at(css("#stage"), across, down)
}

fn tap(tab: BrowserTab, x: F64, y: F64) {
  point(tab, x, y)
  tab.pointer_down()
  tab.pointer_up()
}

fn drag_finger(tab: BrowserTab) {
  (from, to) = (pixel_of(tab, 0.0, 7.5), pixel_of(tab, 5.0, 7.5))
  tab.finger_down(css("#stage"), from.0, from.1)
  tab.finger_move(css("#stage"), to.0, to.1)
}

test "a tap on the nose's right side knocks it left, and the nozzle answers to the right" {
  tab = open_steady_toy()
  tap(tab, 0.4, 10.5)
  wait(200ms)
  expect (headline(tab), reading(tab, "swivel")) == ("Fighting for balance", "20° right")
}

test "a swipe through the nose flicks it, and a tap on the sky does nothing" {
  tab = open_steady_toy()
  tap(tab, -4.0, 10.5)
  wait(100ms)
  expect headline(tab) == "Coming down"
  tab.pointer_down()
  point(tab, 4.0, 10.5)
  tab.pointer_up()
  wait(200ms)
  expect (headline(tab), reading(tab, "swivel")) == ("Fighting for balance", "20° left")
}

test "a tap on a leg hangs the weight there, and another takes it off" {
  tab = open_steady_toy()
  tap(tab, 1.7, 4.5)
  expect chosen(tab)[0] == "Right"
  tap(tab, 1.7, 4.5)
  expect chosen(tab)[0] == "None"
}

test "a drag holds the booster aside until it's let go, though a tug was under way" {
  set_time_limit(120s)
  tab = open_steady_toy()
  tab.click("Tug left")
  point(tab, 0.0, 7.5)
  expect tab.attribute(css("#stage"), "data-cursor") == "over"
  tab.pointer_down()
  point(tab, 5.0, 7.5)
  expect comes_to(tab, "Steady, but off its mark", within: 15s)
  wait(5s)
  expect headline(tab) == "Steady, but off its mark"
  tab.pointer_up()
  expect comes_to(tab, "Landed", within: 20s)
}

test "a drag that's interrupted lets go" {
  set_time_limit(120s)
  tab = open_steady_toy()
  drag_finger(tab)
  expect comes_to(tab, "Steady, but off its mark", within: 15s)
  tab.cancel_touch()
  expect comes_to(tab, "Landed", within: 20s)
}

test "a second finger doesn't take over a drag, or end it" {
  set_time_limit(120s)
  tab = open_steady_toy()
  drag_finger(tab)
  (x, y) = pixel_of(tab, -1.7, 4.5)
  tab.finger_down(css("#stage"), x, y, finger: 2)
  tab.finger_up(finger: 2)
  expect chosen(tab)[0] == "None"
  expect comes_to(tab, "Steady, but off its mark", within: 15s)
  tab.finger_up()
  expect comes_to(tab, "Landed", within: 20s)
}

test "a press isn't taken for a drag because the view has moved under it" {
  set_time_limit(120s)
  tab = open_steady_toy()
  (x, y) = pixel_of(tab, 0.0, 7.5)
  tab.point_at(css("#stage"), x, y)
  tab.pointer_down()
  for _ in 0..4 {
    tab.press("shift+right")
    wait(1s)
  }

  for (slip, is_drag) in [(1.0, false), (-60.0, true)] {
    tab.point_at(css("#stage"), x + slip, y)
    wait(100ms)
    expect (tab.color_at(css("#stage"), x + slip, y) == elastic_knob) == is_drag
  }
}

// A toy whose booster is being held aside by a pointer that then keeps still.
fn open_held_toy() -> BrowserTab {
  tab = open_steady_toy()
  point(tab, 0.0, 7.5)
  tab.pointer_down()
  point(tab, 5.0, 7.5)
  tab
}

test "a tug during a drag doesn't drop the elastic that the pointer is holding" {
  set_time_limit(120s)
  tab = open_held_toy()
  tab.press("shift+right")
  expect comes_to(tab, "Steady, but off its mark", within: 15s)
}

test "no key ends a drag" {
  set_time_limit(120s)
  tab = open_held_toy()

  // Twelve presses bring each switch, the weight and the baffles back to where they began.
  for command in commands {
    for _ in 0..12 { tab.press(command.keys) }
  }

  tab.press("escape")
  expect comes_to(tab, "Steady, but off its mark", within: 20s)
  tab.pointer_up()
  expect comes_to(tab, "Landed", within: 20s)
}

test "the knob stays under a pointer that keeps still while the view pans" {
  set_time_limit(120s)
  tab = open_steady_toy()
  point(tab, 0.0, 7.3)
  tab.pointer_down()
  point(tab, 8.0, 7.3)
  wait(4s)
  (x, y) = pixel_of(tab, 8.0, 7.3)
  expect tab.color_at(css("#stage"), x, y) == elastic_knob
}
