import test_tabs { BrowserTab, becomes_true, css, wait }
import ../visitor {
  card_figures, chosen, comes_to, comes_to_verdict, earned, headline, is_pressed, open_landed_toy,
  open_paused_toy, point, press_keys, racer, reading, remark, verdict,
}

with test_tabs

fn stopwatches(tab: BrowserTab) -> List<Text> { tab.texts(css(".stopwatch")) }

test "a baffled ghost lands first with no fuss, and the verdict waits for the booster" {
  set_time_limit(120s)
  tab = open_paused_toy()
  expect not is_pressed(tab, "Ghost") and tab.count(css("#scoreboard")) == 0
  tab.press("g")
  wait(500ms)
  expect is_pressed(tab, "Pause") and is_pressed(tab, "Ghost")
  expect racer(tab, "booster") == ["0 baffles", "hovering", "0.0 s"]
  expect racer(tab, "ghost") == ["3 baffles", "hovering", "0.0 s"]

  tab.press("p")
  wait(9s)
  expect racer(tab, "ghost")[1] == "landing"
  wait(2500ms)
  expect racer(tab, "ghost") == ["3 baffles", "landed", "11.2 s"] and verdict(tab) == ""
  expect tab.count(css(".landing, .toast, .earned")) == 0
  expect remark(tab) is none
  expect headline(tab) == "Fighting for balance" and reading(tab, "thrust") != "Off"

  expect comes_to_verdict(tab) == "Ghost wins by 12.1 s"
  expect racer(tab, "booster") == ["0 baffles", "landed", "23.3 s"]
  expect card_figures(tab)[0] == "23.3 s"

  // A launch starts the race again, even from a pause.
  tab.press("p")
  tab.click("Launch again")
  expect verdict(tab) == ""
    and stopwatches(tab) == ["0.0 s", "0.0 s"]
    and not is_pressed(tab, "Pause")
  wait(1s)
  expect racer(tab, "booster") == ["0 baffles", "hovering", "1.0 s"]
  expect racer(tab, "ghost") == ["3 baffles", "hovering", "1.0 s"]
  tab.press("g")
  expect tab.count(css("#scoreboard")) == 0 and comes_to(tab, "Landed")
}

test "a baffled booster has its card and its stunt while the ghost is still in the air" {
  set_time_limit(120s)
  tab = open_paused_toy()
  tab.click("3 baffles")
  tab.click("Ghost")
  expect racer(tab, "ghost")[0] == "0 baffles"
  tab.click("1 baffle for the ghost")
  expect tab.texts(css("#race [aria-pressed=true]")) == ["Ghost", "1"] and chosen(tab)[1] == "3"
  expect is_pressed(tab, "Pause")
  tab.press("p")
  expect comes_to(tab, "Landed") and earned(tab) == ["Dignified"]
  expect tab.is_visible("Launch again") and racer(tab, "ghost")[1] != "landed"
  expect verdict(tab) == ""
  expect comes_to_verdict(tab) == "Booster wins by 3.7 s"
  expect stopwatches(tab) == ["11.2 s", "14.9 s"]
}

test "a poke that knocks the ghost off the deck is no Hot foot" {
  set_time_limit(120s)
  tab = open_paused_toy()
  press_keys(tab, ["g", "p"])
  expect becomes_true(16s, () => stopwatches(tab) == ["15.0 s", "11.2 s"])
  tab.press("left")
  expect stopwatches(tab) == ["0.0 s", "0.0 s"]
  wait(500ms)
  expect racer(tab, "ghost")[1] == "hovering"
  expect comes_to_verdict(tab) == "Ghost wins by 13.3 s"
  expect stopwatches(tab) == ["23.1 s", "9.8 s"] and tab.count(css(".earned")) == 0
}

test "with the same baffles it's a dead heat, whatever is done to them" {
  set_time_limit(120s)
  tab = open_paused_toy()
  press_keys(tab, ["g", "shift+g", "p"])
  point(tab, 0.0, 7.3)
  tab.pointer_down()
  point(tab, -5.0, 8.0)
  wait(1s)
  tab.pointer_up()
  for button in ["Left", "Tug right", "Rough", "Right", "Poke right", "None", "Poke left"] {
    tab.click(button)
    wait(700ms)
    expect racer(tab, "ghost") == racer(tab, "booster")
  }

  expect comes_to_verdict(tab) == "Dead heat"
}

test "the stopwatches wait for a launch, and for the elastic, and restart with the baffles" {
  set_time_limit(120s)
  tab = open_landed_toy()
  tab.press("g")
  wait(1s)
  expect racer(tab, "ghost") == ["0 baffles", "landed", "0.0 s"]
  expect stopwatches(tab) == ["0.0 s", "0.0 s"] and verdict(tab) == ""

  tab.click("Launch again")
  wait(3s)
  point(tab, 0.0, 7.0)
  tab.pointer_down()
  point(tab, 8.0, 7.3)
  wait(3s)
  expect stopwatches(tab) == ["0.0 s", "0.0 s"]
  tab.pointer_up()
  wait(5s)
  expect stopwatches(tab) == ["5.0 s", "5.0 s"]
  tab.click("2 baffles")
  expect racer(tab, "ghost") == ["0 baffles", racer(tab, "booster")[1], "0.0 s"]
  wait(1s)
  expect stopwatches(tab) == ["1.0 s", "1.0 s"]
}

test "Shift+G goes round the ghost's baffles, and does nothing while it's off" {
  tab = open_paused_toy()
  tab.press("shift+g")
  expect tab.count(css("#scoreboard")) == 0
  tab.press("g")
  for baffles in ["0 baffles", "1 baffle", "2 baffles", "3 baffles"] {
    tab.press("shift+g")
    expect racer(tab, "ghost")[0] == baffles and chosen(tab)[1] == "0" and is_pressed(tab, "Pause")
  }
}

test "slow motion slows both stopwatches" {
  tab = open_paused_toy()
  press_keys(tab, ["g", "s", "p"])
  wait(2s)
  expect stopwatches(tab) == ["0.6 s", "0.6 s"]
}
