import test_tabs { becomes_true }
import ./visitor { chosen, earned, is_pressed, open_paused_toy, open_toy, press_keys }

with test_tabs

test "a reload keeps the stunts, and nothing else" {
  set_time_limit(120s)
  tab = open_paused_toy()
  press_keys(tab, ["w", "b", "g"])
  tab.click("Rough")
  press_keys(tab, ["s", "m", "n"])
  expect becomes_true(5s, () => earned(tab) == ["Lopsided"])
  switches = ["Ghost", "Slow motion", "Sound"]
  expect chosen(tab) == ["Left", "1", "Rough"] and switches.all(it => is_pressed(tab, it))

  tab.reload()
  expect earned(tab) == ["Lopsided"]
  expect chosen(tab) == ["None", "0", "Rolling"] and not switches.any(it => is_pressed(tab, it))
}

test "random clicks and keys break nothing" {
  set_time_limit(120s)
  open_toy().run_random_steps(40)
}
