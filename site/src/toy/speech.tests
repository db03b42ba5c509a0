// When the booster says what.
import test_tabs { wait }
import ../visitor { click_buttons, comes_to, earned, open_paused_toy, open_toy, remark }

with test_tabs

test "the autopilot remarks on what's done to it, and then falls quiet" {
  tab = open_toy()
  expect remark(tab) is none
  tab.click("Left")
  expect remark(tab) == "Oof."
  tab.click("3 baffles")
  expect remark(tab) == "Ahh, better."
  wait(2s)
  expect remark(tab) is none
  expect comes_to(tab, "Coming down") and remark(tab) == "Easy does it."
}

test "it tells a launch from a knock off the deck" {
  set_time_limit(120s)
  tab = open_paused_toy()
  click_buttons(tab, ["3 baffles", "Glassy"])
  tab.press("n")
  wait(7s)
  tab.press("l")
  wait(100ms)
  expect remark(tab) == "Up we go!"
  tab.press("n")
  wait(7s)
  expect not earned(tab).has("Hot foot")
  tab.click("Poke right")
  wait(300ms)
  expect remark(tab) == "Not today!" and earned(tab).has("Hot foot")
}

test "it mocks a poke that misses, and Land now still has it down in time" {
  set_time_limit(120s)
  tab = open_paused_toy()
  for _ in 0..20 {
    tab.press("right")
    wait(200ms)
  }

  expect remark(tab) == "Can’t reach me!"
  tab.press("n")
  expect comes_to(tab, "Landed", within: 5s)
}
