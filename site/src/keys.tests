import test_tabs { wait }
import ./visitor {
  chosen, headline, is_pressed, open_landed_toy, open_steady_toy, open_toy, reading,
}

with test_tabs

test "W and B go round the weights and the baffles, and a held key counts once" {
  tab = open_toy()
  for (weight, baffles) in [("Left", "1"), ("Right", "2"), ("None", "3"), ("Left", "0")] {
    tab.press("w")
    tab.key_down("b")
    tab.key_repeat("b")
    tab.key_up("b")
    expect (chosen(tab)[0], chosen(tab)[1]) == (weight, baffles)
  }
}

test "an arrow pokes the nose that way" {
  tab = open_steady_toy()
  (key, swivel) = each(("left", "20° right"), ("right", "20° left"))
  tab.press(key)
  wait(200ms)
  expect reading(tab, "swivel") == swivel
}

test "L launches a booster that has landed, even from a pause" {
  tab = open_landed_toy()
  tab.press("p")
  expect is_pressed(tab, "Pause")
  tab.press("l")
  wait(300ms)
  expect headline(tab) != "Landed"
}
