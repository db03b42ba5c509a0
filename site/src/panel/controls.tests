import test_tabs { wait }
import ../visitor { chosen, click_buttons, comes_to, headline, open_landed_toy, open_toy, reading }

with test_tabs

test "the dock shows what's been chosen" {
  tab = open_toy()
  expect chosen(tab) == ["None", "0", "Rolling"]
  click_buttons(tab, ["Left", "2 baffles", "Rough"])
  expect chosen(tab) == ["Left", "2", "Rough"]
  tab.click("Right")
  expect chosen(tab) == ["Right", "2", "Rough"]
}

test "baffles bring the booster down while a bare tank is still weaving" {
  set_time_limit(120s)
  (bare, baffled) = (open_toy(), open_toy())
  baffled.click("3 baffles")
  wait(13s)
  expect (headline(bare), headline(baffled)) == ("Fighting for balance", "Landed")
}

test "a landed booster can be launched, and a poke on its way down waves it off" {
  set_time_limit(120s)
  tab = open_landed_toy()
  tab.click("Launch again")
  wait(500ms)
  expect reading(tab, "thrust") != "Off" and not tab.is_visible("Launch again")
  expect comes_to(tab, "Coming down")
  tab.click("Poke left")
  wait(200ms)
  expect (headline(tab), reading(tab, "calm")) == ("Fighting for balance", "0 of 240")
  expect reading(tab, "swivel") == "20° right"
}

test "a tug lets go by itself, even if it's pressed twice" {
  set_time_limit(120s)
  tab = open_toy()
  tab.click("3 baffles")
  tab.click("Tug left")
  wait(500ms)
  tab.click("Tug left")
  expect comes_to(tab, "Landed", within: 20s)
}
