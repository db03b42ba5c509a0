import test_tabs { BrowserTab, becomes_true, css, wait }
import ../visitor { comes_to, headline, open_paused_toy, open_steady_toy, open_toy, reading }

with test_tabs

// How much of its track a gauge's bar covers, as percentages from the left.
fn bar_of(tab: BrowserTab, gauge: Str) -> (F64, F64) {
  track = tab.bounding_box(css("#{gauge} .track"))
  bar = tab.bounding_box(css("#{gauge} .bar"))
  left = 100.0 * (bar.x - track.x) / track.width
  (left.round(), (left + 100.0 * bar.width / track.width).round())
}

test "the page opens on a fight for balance, and shows the limits" {
  tab = open_toy()
  wait(200ms)
  expect tab.color_at(css("#stage"), 5.0, 5.0).a == 255
  expect headline(tab) == "Fighting for balance"
  expect reading(tab, "calm") == "0 of 240"
  expect tab.texts(css(".gauge small"))
    == ["small is up to 0.35", "in a row", "up to 20° each way", "30% to 100% when lit"]

  // The nose was poked to the right, so the nozzle is hard over to the left.
  expect reading(tab, "swivel") == "20° left" and bar_of(tab, "swivel") == (0.0, 50.0)
  expect bar_of(tab, "sway") == (0.0, 100.0)
}

test "each gauge's mark is at the value that it stands for" {
  tab = open_toy()
  for (gauge, share) in [("sway", 0.35 / 2.0), ("swivel", 0.5), ("thrust", 0.3)] {
    track = tab.bounding_box(css("#{gauge} .track"))
    mark = tab.bounding_box(css("#{gauge} .mark"))
    expect (mark.x + mark.width / 2.0).is_near(track.x + share * track.width, 0.5)
  }
}

test "a poke that lifts one foot off the deck lights the engine" {
  // On a rolling deck, a poke that goes against the roll may not be enough to lift one.
  tab = open_steady_toy()
  expect comes_to(tab, "Landed")
  tab.click("Poke right")
  expect becomes_true(300ms, () => reading(tab, "thrust") != "Off")
  expect tab.texts(css(".feet li")) == ["Left foot up", "Right foot on deck"]
}

test "left alone, the booster steadies, comes down and shuts off" {
  set_time_limit(120s)
  tab = open_toy()
  expect comes_to(tab, "Holding steady")
  expect comes_to(tab, "Coming down")
  expect reading(tab, "calm") == "240 of 240" and bar_of(tab, "calm") == (0.0, 100.0)
  expect reading(tab, "sway").strip_suffix(" m/s")?.to_float() is some(sway) and sway <= 0.35
  expect tab.texts(css(".feet li")) == ["Left foot up", "Right foot up"]
  expect reading(tab, "thrust") == "{bar_of(tab, "thrust").1}%"

  expect comes_to(tab, "Landed")
  expect tab.texts(css(".feet li")) == ["Left foot on deck", "Right foot on deck"]
  expect reading(tab, "thrust") == "Off" and bar_of(tab, "thrust") == (0.0, 0.0)
}

// The style sheet draws an alarm in red, a good reading in green and a plain one in gold.
fn tones(tab: BrowserTab) -> List<Text?> {
  ["sway", "swivel", "thrust"].map(gauge => tab.attribute(css("#{gauge}"), "data-tone"))
}

test "the gauges' colors follow the fight, the descent and the landing" {
  set_time_limit(120s)
  tab = open_paused_toy()
  tab.click("3 baffles")
  tab.press("p")
  wait(200ms)
  expect tones(tab) == ["alarm", "alarm", "plain"]
  expect comes_to(tab, "Coming down") and tones(tab) == ["good", "plain", "plain"]
  expect comes_to(tab, "Landed") and tones(tab) == ["plain", "plain", "plain"]
}
