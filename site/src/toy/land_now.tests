// Land now, as the player meets it.
import test_tabs { BrowserTab, becomes_true, wait }
import ../visitor {
  calm_steps, card_figures, click_buttons, comes_to, earned, headline, is_pressed, open_paused_toy,
  point, press_keys, racer, reading, remark, verdict,
}

with test_tabs

type Look = ready | pressed | greyed_out

fn look(tab: BrowserTab) -> Look {
  match (is_pressed(tab, "Land now"), tab.is_disabled("Land now")) {
    (false, false) => :ready
    (true, false) => :pressed
    (false, true) => :greyed_out
    (true, true) => panic("it's pressed and greyed out at once")
  }
}

fn open_at_descent(buttons: [Str] = []) -> BrowserTab {
  tab = open_paused_toy()
  tab.click("3 baffles")
  click_buttons(tab, buttons)
  tab.press("p")
  expect comes_to(tab, "Coming down")
  tab
}

fn lands_in_time(tab: BrowserTab) -> Bool { comes_to(tab, "Landed", within: 5s) }

test "Land now ends in a landing like any other, and the keys still work after it" {
  set_time_limit(120s)
  tab = open_at_descent()
  tab.click("Land now")
  expect look(tab) == :pressed
  expect lands_in_time(tab) and reading(tab, "thrust") == "Off" and card_figures(tab)[0] == "11.2 s"
  expect earned(tab) == ["Dignified"] and look(tab) == :greyed_out
  tab.press("l")
  wait(100ms)
  expect look(tab) == :ready
}

test "once the booster has landed by itself, N does nothing until it's launched" {
  set_time_limit(120s)
  tab = open_at_descent()
  expect comes_to(tab, "Landed") and card_figures(tab)[0] == "11.2 s" and look(tab) == :greyed_out
  press_keys(tab, ["p", "n"])
  expect is_pressed(tab, "Pause") and look(tab) == :greyed_out
  tab.click("Launch again")
  wait(100ms)
  expect look(tab) == :ready
}

test "a press ends a pause, and is in time in slow motion, which stays on" {
  set_time_limit(120s)
  tab = open_at_descent()
  press_keys(tab, ["s", "p", "n"])
  expect not is_pressed(tab, "Pause")
  expect lands_in_time(tab) and is_pressed(tab, "Slow motion")
}

test "a pause after the press doesn't count, and a second press doesn't end it" {
  set_time_limit(120s)
  tab = open_at_descent()
  press_keys(tab, ["n", "p"])
  before = tab.screen()
  tab.press("n")
  wait(10s)
  expect tab.screen() == before and look(tab) == :pressed
  tab.press("p")
  wait(2s)
  expect headline(tab) == "Coming down" and comes_to(tab, "Landed", within: 3s)
}

test "a poke calls it off, and the booster goes around at its usual pace" {
  set_time_limit(120s)
  tab = open_at_descent()
  press_keys(tab, ["n", "left"])
  expect look(tab) == :ready
  wait(8s)
  expect reading(tab, "thrust") != "Off" and earned(tab) == ["Go around"]
  expect comes_to(tab, "Landed")
}

test "it's greyed out while a drag or a tug has the elastic on" {
  set_time_limit(120s)
  tab = open_paused_toy()
  tab.press("n")
  is_drag = each(true, false)
  if is_drag {
    point(tab, 0.0, 7.3)
    tab.pointer_down()
    point(tab, 5.0, 7.3)
  } else {
    tab.click("Tug left")
  }

  wait(1s)
  press_keys(tab, ["p", "n"])
  expect look(tab) == :greyed_out and is_pressed(tab, "Pause")
  tab.press("p")
  if is_drag { tab.pointer_up() } else { wait(700ms) }
  expect look(tab) == :ready
}

test "a change of the weight, the baffles or the sea calls it off, and nothing else in the panel" {
  set_time_limit(120s)
  tab = open_paused_toy()
  tab.press("n")
  for button in ["None", "0 baffles", "Rolling", "Ghost", "1 baffle for the ghost", "Slow motion"] {
    tab.click(button)
    expect look(tab) == :pressed
  }

  tab.press("l")
  for button in ["Left", "2 baffles", "Rough"] {
    expect look(tab) == :pressed
    tab.click(button)
    expect look(tab) == :ready
    tab.press("n")
  }
}

test "with the same baffles, a hurried race is a dead heat" {
  set_time_limit(120s)
  tab = open_at_descent(["Ghost", "3 baffles for the ghost"])
  tab.press("n")
  expect becomes_true(5s, () => {
    expect racer(tab, "ghost") == racer(tab, "booster")
    verdict(tab) == "Dead heat"
  })
}

test "a bare tank that's still weaving waits for its calm, is seen to come down, and is in time" {
  set_time_limit(120s)
  tab = open_paused_toy()
  if each(false, true) { tab.press("s") }
  tab.press("n")
  wait(1s)
  expect headline(tab) == "Fighting for balance" and calm_steps(tab) < 240

  // A second press neither stops it nor starts its time again.
  tab.press("n")
  wait(600ms)
  for _ in 0..27 {
    expect headline(tab) == "Coming down" and calm_steps(tab) == 240
    wait(100ms)
  }

  expect comes_to(tab, "Landed", within: 400ms) and card_figures(tab)[0] == "23.3 s"
}

test "from the opening, each tank is in the air for its own time" {
  set_time_limit(120s)
  tab = open_paused_toy()
  baffles = each(0..=3)
  tab.click(baffles.with_noun("baffle", "baffles"))
  tab.press("n")
  expect lands_in_time(tab)
    and card_figures(tab)[0] == ["23.3 s", "14.9 s", "11.6 s", "11.2 s"][baffles]
}

test "it keeps to the watch on a slow device, and in a hidden tab" {
  set_time_limit(120s)
  tab = open_paused_toy()
  tab.set_frame_rate(2)
  tab.press("n")
  if each(false, true) {
    tab.hide()
    wait(4400ms)
    tab.show()
    expect comes_to(tab, "Landed", within: 600ms)
  } else {
    expect lands_in_time(tab)
  }
}

test "it stays pressed for a ghost that's still up, while the booster has its say" {
  set_time_limit(120s)
  tab = open_paused_toy()
  tab.click("3 baffles")
  press_keys(tab, ["n", "g"])
  expect comes_to(tab, "Landed", within: 2500ms)
  wait(1500ms)
  expect look(tab) == :pressed and racer(tab, "ghost")[1] == "landing"
  expect remark(tab) == "Still upright."
  expect becomes_true(1s, () => verdict(tab) == "Booster wins by 12.1 s")
  expect look(tab) == :greyed_out
}

test "a ghost that's up alone can be hurried, until a launch or its switch ends that" {
  set_time_limit(120s)
  tab = open_at_descent(["Ghost"])
  expect comes_to(tab, "Landed") and look(tab) == :ready
  tab.press("n")
  wait(300ms)
  expect look(tab) == :pressed
  if each(false, true) {
    tab.press("g")
    expect look(tab) == :greyed_out
    tab.press("g")
  }

  tab.click("Launch again")
  wait(1s)
  expect look(tab) == :ready and racer(tab, "booster")[2] == "1.0 s"
}
