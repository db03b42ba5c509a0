// Pauses, slow motion and hidden tabs.
import test_tabs { css, wait }
import ../visitor {
  calm_steps, click_buttons, comes_to, headline, is_pressed, open_paused_toy, open_toy, point,
  reading,
}

with test_tabs

test "Pause holds everything still, until the booster is poked" {
  tab = open_toy()
  wait(300ms)
  tab.click("Pause")
  before = tab.texts(css(".reading"))
  wait(1s)
  expect tab.texts(css(".reading")) == before
  tab.click("Poke right")
  wait(300ms)
  expect tab.texts(css(".reading")) != before
  expect not is_pressed(tab, "Pause")
}

test "someone who asks for less motion gets a toy that waits for them" {
  tab = open_toy()
  tab.set_reduced_motion(true)
  tab.reload()
  wait(500ms)
  expect is_pressed(tab, "Pause") and reading(tab, "swivel") == "0°"
}

test "slow motion takes 36 steps a second in place of 120" {
  set_time_limit(120s)
  tab = open_toy()
  tab.click("3 baffles")
  expect comes_to(tab, "Holding steady")
  tab.click("Slow motion")
  before = calm_steps(tab)
  wait(1s)
  expect 35 <= calm_steps(tab) - before <= 37
}

test "a tab that's been hidden carries on from where it was" {
  tab = open_toy()
  tab.click("3 baffles")
  tab.hide()
  wait(10m)
  tab.show()
  wait(200ms)
  expect headline(tab) == "Fighting for balance"
}

test "the baffles, the sea, the tools and L leave a pause alone, and the weight ends it" {
  tab = open_paused_toy()
  click_buttons(tab, ["2 baffles", "Rough", "Slow motion", "Sound"])
  tab.press("l")
  wait(1s)
  expect is_pressed(tab, "Pause") and reading(tab, "swivel") == "0°"
  tab.press("w")
  expect not is_pressed(tab, "Pause")
}

test "a tug ends a pause" {
  tab = open_paused_toy()
  expect is_pressed(tab, "Pause")
  tab.press("shift+left")
  expect not is_pressed(tab, "Pause")
}

test "choosing the weight that's already chosen ends a pause too" {
  tab = open_paused_toy()
  tab.click("None")
  expect not is_pressed(tab, "Pause")
}

test "a drag ends a pause at each move of the pointer, but not by its press or its release" {
  tab = open_paused_toy()
  point(tab, 0.0, 7.3)
  tab.pointer_down()
  for across in [3.0, 4.0] {
    expect is_pressed(tab, "Pause")
    point(tab, across, 7.3)
    expect not is_pressed(tab, "Pause")
    wait(300ms)
    tab.press("p")
  }

  tab.pointer_up()
  expect is_pressed(tab, "Pause")
}
