// When the booster says what.
import test_tabs { wait }
import ../visitor { comes_to, open_toy, remark }

with test_tabs

test "the autopilot remarks on what's done to it, and then falls quiet" {
  tab = open_toy()
  expect remark(tab) is none
  tab.click("Left")
  expect remark(tab) == "Oof."
  tab.click("3 baffles")
  expect remark(tab) == "Ahh, better."
  wait(2s)
  expect remark(tab) is none
  expect comes_to(tab, "Coming down") and remark(tab) == "Easy does it."
}
