import test_tabs { BrowserTab, css, wait }
import ../visitor { open_toy }

with test_tabs

fn heights(tab: BrowserTab, line: Str) -> List<Text> {
  points = tab.attribute(css("polyline.{line}"), "points") else panic("the line has no points")
  points.split(' ').list().map(point => Text(point.cut(',').1 else ""))
}

test "the chart draws the nozzle at its left stop, and the fuel still on its way" {
  tab = open_toy()
  wait(300ms)
  expect heights(tab, "swivel")[..2] == ["15.0", "20.0"]
  expect heights(tab, "slosh")[1].to_float() is some(height) and 2.0 < height < 12.0
}
