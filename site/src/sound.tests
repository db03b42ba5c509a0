import test_tabs
import ./visitor { click_buttons, comes_to, is_pressed, open_toy }

with test_tabs

// A test can't hear the page, but it fails if the browser refuses any of the calls.
test "the sound starts off, and a whole flight can be played with it on" {
  set_time_limit(120s)
  tab = open_toy()
  expect not is_pressed(tab, "Sound")
  click_buttons(tab, ["Sound", "3 baffles", "Left", "None", "Poke left"])
  expect is_pressed(tab, "Sound")
  expect comes_to(tab, "Landed")
  tab.press("m")
  expect not is_pressed(tab, "Sound")
}
