import test_tabs { BrowserTab, css, wait }
import ../visitor { click_buttons, open_paused_toy, open_toy, press_keys }

with test_tabs

fn heights(tab: BrowserTab, line: Str) -> List<Text> {
  points = tab.attribute(css("polyline.{line}"), "points") else panic("the line has no points")
  points.split(' ').list().map(point => Text(point.cut(',').1 else ""))
}

test "the chart draws the nozzle at its left stop, and the fuel still on its way" {
  tab = open_toy()
  wait(300ms)
  expect heights(tab, "swivel")[..2] == ["15.0", "20.0"]
  expect heights(tab, "slosh")[1].to_float() is some(height) and 2.0 < height < 12.0
}

test "the ghost's slosh has a line of its own, which goes when the ghost does" {
  tab = open_paused_toy()
  press_keys(tab, ["g", "p"])

  // The ghost's three baffles make it the twin of this one's booster.
  baffled = open_paused_toy()
  click_buttons(baffled, ["3 baffles", "Pause"])
  wait(2s)
  expect heights(tab, "ghost-slosh") == heights(baffled, "slosh")
  expect heights(tab, "ghost-slosh") != heights(tab, "slosh")
  expect tab.texts(css("figcaption .ghost-slosh")) == ["Ghost"]

  tab.press("g")
  expect tab.count(css(".ghost-slosh")) == 0

  // A new ghost's line begins where that ghost did, and ends at the right edge with the others.
  tab.press("g")
  wait(100ms)
  points = tab.attribute(css("polyline.ghost-slosh"), "points") else panic("there's no line")
  expect points.split(' ').list().map(point => Text(point.cut(',').0)) == ["119", "120"]
}
