// settling.tests flies the help's promise about baffles, with its other tests of them.
import test_tabs { css, wait }
import ../visitor { chosen, comes_to, headline, open_toy }

with test_tabs

test "the help takes the keys while it's open, and gives them back" {
  tab = open_toy()
  tab.press("?")
  expect tab.count(css("dialog li")) == 7
  tab.press("b")
  tab.press("escape")
  expect tab.count(css("dialog li")) == 0
  tab.press("b")
  expect chosen(tab)[1] == "1"
}

test "the help gives the rules with the figures that are proved" {
  tab = open_toy()
  tab.press("?")
  [engine, calm, _] = tab.texts(css("dialog ol li")) else panic("there should be three rules")
  expect engine.contains("up to 20° each way and gives 30% to 100% thrust")
  expect calm.contains("within 0.35 m/s for 240 steps in a row, at 120 steps a second")
}

test "the help says what baffles are worth, and what that starts from" {
  tab = open_toy()
  tab.press("?")
  for words in [
    "After one press of a Poke button in a still hover, with the weight already hanging, three of "
      + "them cut the wait by a third or more.",
    "After other pestering, baffles can save less, or even lose",
    "from a still hover on a rolling sea, with no weight",
  ] {
    expect tab.has_text(css("dialog"), words)
  }

  expect tab.texts(css(".times b")) == ["18.9 s", "10.7 s", "7.1 s", "6.8 s"]
}

test "the help explains the ghost, and lists its keys" {
  tab = open_toy()
  tab.press("?")
  expect tab.has_text(css("dialog"), "Each stopwatch runs while its own engine is lit.")
  expect tab.has_text(css("dl.shortcuts"), "Ghost on or off")
  expect tab.has_text(css("dl.shortcuts"), "Change the ghost’s baffles")
}

test "the help explains Land now, and lists its key" {
  tab = open_toy()
  tab.press("?")
  expect tab.has_text(css("dialog"), "has the booster and any ghost down within five seconds")
  expect tab.has_text(css("dl.shortcuts"), "Land now")
}

test "the help's settling times are the ones that the toy takes" {
  set_time_limit(120s)
  tab = open_toy()
  baffles = each(0, 3)
  tab.click(baffles.with_noun("baffle", "baffles"))
  tab.click("How it works")
  shown = tab.texts(css(".times b"))[baffles].strip_suffix(" s")?.to_float() else panic("no time")
  wait(Duration.from_float_seconds(shown - 0.3) else panic("not a time"))
  expect headline(tab) == "Holding steady"
  expect comes_to(tab, "Coming down", within: 600ms)
}
