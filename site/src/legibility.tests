// That every remark and label can be read. These find them in the canvas, as a reader would.
import test_tabs { BoundingBox, BrowserTab, css, wait }
import ./canvas { bubble_of, cream, end_of, label_of, pixel_of }
import ./vector { xy }
import ./visitor { comes_to, holds, open_paused_toy, open_toy, remark }

with test_tabs

fn expect_readable(tab: BrowserTab, pill: BoundingBox) {
  expect holds(tab.bounding_box(css("#stage")), pill)
  covers = tab.bounding_boxes(css(".scene > :not(#stage), .toast, [role=tooltip]"))
  expect not covers.any(cover => cover.overlaps(pill))
}

fn expect_remark(tab: BrowserTab, text: Str) {
  expect remark(tab) == text
  expect_readable(tab, bubble_of(tab, text))
}

fn expect_remark_throughout(tab: BrowserTab, text: Str) {
  for pause in [100ms, 500ms, 500ms, 500ms] {
    wait(pause)
    expect_remark(tab, text)
  }
}

test "on a sideways phone, all that a hovering booster says can be read" {
  set_time_limit(240s)
  tab = open_toy(has_touch_screen: true)
  (width, height) = each((667, 375), (640, 360), (844, 390))
  tab.resize(width, height)
  tab.tap("3 baffles")
  expect_remark_throughout(tab, "Ahh, better.")
  expect comes_to(tab, "Coming down")
  expect_remark_throughout(tab, "Easy does it.")
  tab.tap("Poke right")
  expect_remark_throughout(tab, "Going around!")
}

test "a booster that's dragged up to the tools or the title can be read too" {
  set_time_limit(240s)
  tab = open_toy(has_touch_screen: true)
  tab.resize(844, 390)
  (x, y) = pixel_of(tab, 0.0, 7.5)
  tab.finger_down(css("#stage"), x, y)
  tab.finger_move(css("#stage"), each(190.0, 560.0), 5.0)

  // It's on its way at the first press, and has arrived by the second.
  for _ in 0..2 {
    wait(1s)
    tab.press("b")
    expect_remark_throughout(tab, "Ahh, better.")
  }
}

test "the bubble ducks under a tool's tooltip" {
  tab = open_paused_toy()
  tab.resize(667, 375)
  tab.click("3 baffles")
  tab.hover("Slow motion")
  wait(500ms)
  expect tab.texts(css("[role=tooltip]")) == ["Slow motion"]
  expect_remark(tab, "Ahh, better.")
}

test "the smallest sideways phone opens with all three labels, each clear of the rest" {
  set_time_limit(120s)
  tab = open_paused_toy(has_touch_screen: true)
  tab.resize(640, 360)
  wait(100ms)
  labels = ["Poke my nose", "Drag me", "Hang a weight"].map(text => label_of(tab, text))
  for label in labels { expect_readable(tab, label) }
  expect labels[0].y + 28.0 < labels[1].y and labels[1].y + 28.0 < labels[2].y

  tab.tap("Left")
  wait(100ms)
  expect_remark(tab, "Oof.")
}

test "a label's pulsing ring stays behind its words" {
  set_time_limit(120s)
  tab = open_toy(has_touch_screen: true)
  tab.resize(844, 390)
  tab.tap("3 baffles")
  (x, y) = pixel_of(tab, 0.0, 7.5)
  tab.finger_down(css("#stage"), x, y)
  tab.finger_move(css("#stage"), x - 100.0, y)
  wait(8s)

  // The foot's ring now spreads as far as the label. This row of that is just under the letters.
  for _ in 0..4 {
    wait(300ms)
    label = label_of(tab, "Hang a weight")
    start = xy(label.x + 14.0, label.y + 24.0)
    expect end_of(tab, cream, start, xy(1.0, 0.0)).x > label.x + label.width - 14.0
  }
}
