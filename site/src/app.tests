import test_tabs { becomes_true, wait }
import ./visitor {
  chosen, earned, is_pressed, open_paused_toy, open_toy, press_keys, racer, verdict,
}

with test_tabs

test "README.md's first race ends as it says, with reduced motion" {
  set_time_limit(120s)
  tab = open_paused_toy()
  press_keys(tab, ["g", "n"])
  expect becomes_true(5s, () => verdict(tab) == "Ghost wins by 12.1 s")
  expect racer(tab, "booster") == ["0 baffles", "landed", "23.3 s"]
  expect racer(tab, "ghost") == ["3 baffles", "landed", "11.2 s"]
}

test "README.md's first race ends as it says, without it" {
  set_time_limit(120s)
  tab = open_toy()
  wait(each(1s, 5s))
  press_keys(tab, ["g", "n"])
  expect becomes_true(5s, () => verdict(tab) != "")
  margin = verdict(tab).strip_prefix("Ghost wins by ")?.strip_suffix(" s")?.to_float()
  expect margin is some(seconds) and 10.0 <= seconds <= 13.0
}

test "a reload keeps the stunts, and nothing else" {
  set_time_limit(120s)
  tab = open_paused_toy()
  press_keys(tab, ["w", "b", "g"])
  tab.click("Rough")
  press_keys(tab, ["s", "m", "n"])
  expect becomes_true(5s, () => earned(tab) == ["Lopsided"])
  switches = ["Ghost", "Slow motion", "Sound"]
  expect chosen(tab) == ["Left", "1", "Rough"] and switches.all(it => is_pressed(tab, it))

  tab.reload()
  expect earned(tab) == ["Lopsided"]
  expect chosen(tab) == ["None", "0", "Rolling"] and not switches.any(it => is_pressed(tab, it))
}

test "random clicks and keys break nothing" {
  set_time_limit(120s)
  open_toy().run_random_steps(40)
}
