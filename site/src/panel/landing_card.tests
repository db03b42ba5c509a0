import test_tabs { css, wait }
import ../visitor { card_figures, headline, open_landed_toy }

with test_tabs

test "the card gives the figures of the flight that has just ended" {
  set_time_limit(120s)
  tab = open_landed_toy()
  expect card_figures(tab)[1..] == ["16°", "0"]

  tab.click("Launch again")
  var tenths = 0, is_poked = false
  while tenths == 0 or headline(tab) != "Landed" {
    if headline(tab) == "Coming down" and not is_poked {
      tab.click("Poke left")
      is_poked = true
    }

    wait(100ms)
    tenths += 1
  }

  [time, _, spoiled] = card_figures(tab) else panic("there should be three figures")
  expect time.strip_suffix(" s")?.to_float() is some(seconds)
    and seconds.is_near(F64(tenths) / 10.0, 0.2)
  expect spoiled == "1"
}

test "the card suggests baffles only to someone who has none" {
  tab = open_landed_toy()
  expect tab.count(css(".landing p")) == 0
  tab.click("0 baffles")
  expect tab.has_text(css(".landing p"), "try it with baffles")
}
