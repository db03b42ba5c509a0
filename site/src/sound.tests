import test_tabs
import ./visitor { comes_to, open_toy }

with test_tabs

// A test can't hear the page, but it fails if the browser refuses any of the calls.
test "the sound starts off, and a whole flight can be played with it on" {
  set_time_limit(120s)
  tab = open_toy()
  expect tab.attribute("Sound", "aria-pressed") == "false"
  for button in ["Sound", "3 baffles", "Left", "None", "Poke left"] { tab.click(button) }
  expect tab.attribute("Sound", "aria-pressed") == "true"
  expect comes_to(tab, "Landed")
  tab.press("m")
  expect tab.attribute("Sound", "aria-pressed") == "false"
}
