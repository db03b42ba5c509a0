// What the player has to be able to see and press, on screens of many sizes.
import test_tabs { BoundingBox, BrowserTab, css, wait }
import ./visitor { open_toy }

with test_tabs

fn holds(outer: BoundingBox, inner: BoundingBox) -> Bool {
  outer.x - 0.5 <= inner.x
    and inner.x + inner.width <= outer.x + outer.width + 0.5
    and outer.y - 0.5 <= inner.y
    and inner.y + inner.height <= outer.y + outer.height + 0.5
}

fn expect_all_in_view(tab: BrowserTab, width: Int, height: Int) {
  window = BoundingBox { x: 0.0, y: 0.0, width: F64(width), height: F64(height) }
  for box in tab.bounding_boxes(css("#stage, .tools button, .dock button")) {
    expect holds(window, box)
  }

  // The panel may scroll by itself, so being in the window isn't enough for a gauge.
  panel = tab.bounding_box(css("aside"))
  parts = tab.bounding_boxes(css(":is(#swivel, #thrust, #calm) :is(b, small, .reading, .track)"))
  expect parts.size == 12
  for index, part in parts {
    expect holds(window, part) and holds(panel, part)
    expect not parts[..index].any(other => other.overlaps(part))
  }
}

test "a phone shows the booster, the buttons and the limits together, held either way" {
  tab = open_toy()
  (width, height) = each((390, 844), (844, 390))
  tab.resize(width, height)
  tab.click("Poke right")
  wait(200ms)
  expect_all_in_view(tab, width, height)
  expect tab.texts(css("#swivel small, #swivel .reading")) == ["up to 20° each way", "20° left"]
  expect tab.texts(css("#thrust small")) == ["30% to 100% when lit"]
  expect tab.texts(css("#calm .reading")) == ["0 of 240"]
}
