// What the player has to be able to see and press, on screens of many sizes.
import test_tabs { BoundingBox, BrowserTab, css, wait }
import ./camera { Frame }
import ./visitor { open_landed_toy, open_toy, pixel_of }

with test_tabs

// Phones held upright and sideways, then tablets, and then windows on a desktop.
const screens: List<(Int, Int)> = [
  (360, 740), (375, 812), (390, 844), (412, 915), (430, 932),
  (667, 375), (740, 360), (812, 375), (844, 390), (915, 412), (932, 430),
  (600, 960), (768, 1024), (820, 1180), (1024, 600), (1024, 768), (1180, 820),
  (700, 700), (880, 600), (900, 700), (1280, 450), (1280, 600), (1280, 800), (1920, 1080),
]

fn holds(outer: BoundingBox, inner: BoundingBox) -> Bool {
  outer.x - 0.5 <= inner.x
    and inner.x + inner.width <= outer.x + outer.width + 0.5
    and outer.y - 0.5 <= inner.y
    and inner.y + inner.height <= outer.y + outer.height + 0.5
}

fn expect_all_in_view(tab: BrowserTab, width: Int, height: Int) {
  window = BoundingBox { x: 0.0, y: 0.0, width: F64(width), height: F64(height) }
  for box in tab.bounding_boxes(css("#stage, .tools button, .dock button")) {
    expect holds(window, box)
  }

  // The panel may scroll by itself, so being in the window isn't enough for a gauge.
  panel = tab.bounding_box(css("aside"))
  parts = tab.bounding_boxes(css(":is(#swivel, #thrust, #calm) :is(b, small, .reading, .track)"))
  expect parts.size == 12 and not tab.overflows_horizontally(css("html, aside"))
  for index, part in parts {
    expect holds(window, part) and holds(panel, part)
    expect not parts[..index].any(other => other.overlaps(part))
  }
}

test "a phone shows the booster, the buttons and the limits together, held either way" {
  tab = open_toy()
  (width, height) = each((390, 844), (844, 390))
  tab.resize(width, height)
  tab.click("Poke right")
  wait(200ms)
  expect_all_in_view(tab, width, height)
  expect tab.texts(css("#swivel small, #swivel .reading")) == ["up to 20° each way", "20° left"]
  expect tab.texts(css("#thrust small")) == ["30% to 100% when lit"]
  expect tab.texts(css("#calm .reading")) == ["0 of 240"]
}

test "every screen shows the booster, the buttons and the limits together" {
  set_time_limit(120s)

  // These have the longest readings: "20° left" in one, and "240 of 240" in the other.
  tab = if each(true, false) { open_toy() } else { open_landed_toy() }
  wait(200ms)
  for (width, height) in screens {
    tab.resize(width, height)
    expect_all_in_view(tab, width, height)
  }
}

// Where the window shows this part of the world, while the camera is at rest.
fn box_of(tab: BrowserTab, part: Frame) -> BoundingBox {
  (left, top) = pixel_of(tab, part.left, part.top)
  (right, bottom) = pixel_of(tab, part.right, part.bottom)
  BoundingBox { x: left, y: top, width: right - left, height: bottom - top }
}

test "on a phone that's held sideways, the card leaves the feet and the deck clear" {
  set_time_limit(120s)
  tab = open_landed_toy()
  tab.resize(844, 390)
  deck = box_of(tab, Frame { left: -6.0, right: 6.0, bottom: 0.8, top: 1.4 })
  expect not tab.bounding_box(css(".landing")).overlaps(deck)
}
