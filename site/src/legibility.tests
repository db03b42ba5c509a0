// That every remark and label can be read. These find them in the canvas, as a reader would.
import test_tabs { BoundingBox, BrowserTab, css, wait }
import ./canvas { bubble_of, color_at, cream, end_of, label_of, mint, pixel_of }
import ./vector { xy }
import ./visitor {
  click_buttons, comes_to, holds, open_paused_toy, open_toy, open_waiting_toy, remark, screens,
}

with test_tabs

fn expect_readable(tab: BrowserTab, pill: BoundingBox) {
  expect holds(tab.bounding_box(css("#stage")), pill)
  covers = tab.bounding_boxes(css(".scene > :not(#stage), .toast, [role=tooltip]"))
  expect not covers.any(cover => cover.overlaps(pill))
}

fn expect_remark(tab: BrowserTab, text: Str) {
  expect remark(tab) == text
  expect_readable(tab, bubble_of(tab, text))
}

fn expect_remark_throughout(tab: BrowserTab, text: Str) {
  for pause in [100ms, 500ms, 500ms, 500ms] {
    wait(pause)
    expect_remark(tab, text)
  }
}

test "on a sideways phone, all that a hovering booster says can be read" {
  set_time_limit(240s)
  tab = open_toy(has_touch_screen: true)
  (width, height) = each((667, 375), (640, 360), (844, 390))
  tab.resize(width, height)
  tab.tap("3 baffles")
  expect_remark_throughout(tab, "Ahh, better.")
  expect comes_to(tab, "Coming down")
  expect_remark_throughout(tab, "Easy does it.")
  tab.tap("Poke right")
  expect_remark_throughout(tab, "Going around!")
}

test "a booster that's dragged up to the tools or the title can be read too" {
  set_time_limit(240s)
  tab = open_toy(has_touch_screen: true)
  tab.resize(844, 390)
  (x, y) = pixel_of(tab, 0.0, 7.5)
  tab.finger_down(css("#stage"), x, y)
  tab.finger_move(css("#stage"), each(190.0, 560.0), 5.0)

  // It's on its way at the first press, and has arrived by the second.
  for _ in 0..2 {
    wait(1s)
    tab.press("b")
    expect_remark_throughout(tab, "Ahh, better.")
  }
}

test "the bubble ducks under a tool's tooltip" {
  tab = open_paused_toy()
  tab.resize(667, 375)
  tab.click("3 baffles")
  tab.hover("Slow motion")
  wait(500ms)
  expect tab.texts(css("[role=tooltip]")) == ["Slow motion"]
  expect_remark(tab, "Ahh, better.")
}

test "the smallest sideways phone opens with all three labels, each clear of the rest" {
  set_time_limit(120s)
  tab = open_paused_toy(has_touch_screen: true)
  tab.resize(640, 360)
  wait(100ms)
  labels = ["Poke my nose", "Drag me", "Hang a weight"].map(text => label_of(tab, text))
  for label in labels { expect_readable(tab, label) }
  expect labels[0].y + 28.0 < labels[1].y and labels[1].y + 28.0 < labels[2].y

  tab.tap("Left")
  wait(100ms)
  expect_remark(tab, "Oof.")
}

test "a label's pulsing ring stays behind its words" {
  set_time_limit(120s)
  tab = open_toy(has_touch_screen: true)
  tab.resize(844, 390)
  tab.tap("3 baffles")
  (x, y) = pixel_of(tab, 0.0, 7.5)
  tab.finger_down(css("#stage"), x, y)
  tab.finger_move(css("#stage"), x - 100.0, y)
  wait(8s)

  // The foot's ring now spreads as far as the label. This row of that is just under the letters.
  for _ in 0..4 {
    wait(300ms)
    label = label_of(tab, "Hang a weight")
    start = xy(label.x + 14.0, label.y + 24.0)
    expect end_of(tab, cream, start, xy(1.0, 0.0)).x > label.x + label.width - 14.0
  }
}

// The bubble of a booster that's on the pad, which has to be beside its nose.
fn bubble_on_pad(tab: BrowserTab, text: Str) -> BoundingBox {
  (middle, nose) = pixel_of(tab, 0.0, 7.8)
  bubble = bubble_of(tab, text, rows: (nose - 48.0, nose + 48.0))
  expect [middle - 110.0, middle + 110.0].any(x => bubble.x <= x <= bubble.x + bubble.width)
  bubble
}

test "on every screen, the card, the title and the tools leave the speech bubble whole" {
  set_time_limit(240s)
  tab = open_paused_toy(has_touch_screen: true)
  click_buttons(tab, ["3 baffles", "Ghost", "1 baffle for the ghost", "Pause"])
  expect comes_to(tab, "Landed")
  tab.press("p")

  // The second is the longest remark, and comes with the tallest card.
  for (baffles, text) in [("3 baffles", "Still upright."), ("0 baffles", "I needed those!")] {
    tab.click(baffles)
    expect remark(tab) == text
    for (width, height) in screens {
      tab.resize(width, height)
      wait(100ms)
      bubble = bubble_on_pad(tab, text)
      expect holds(tab.bounding_box(css("#stage")), bubble)
      covers = tab.bounding_boxes(css(".landing, .scene header, .tools, .toast"))
      expect not covers.any(cover => cover.overlaps(bubble))
    }
  }
}

test "on a phone, there's sky all along the top of the nose's label while the bubble is up" {
  set_time_limit(240s)
  (width, height) = each((844, 390), (390, 844))
  tab = open_waiting_toy(width, height)
  expect not tab.bounding_box(css(".landing")).overlaps(bubble_on_pad(tab, "Still upright."))

  // The label is 128 pixels by 28, and ends about 2 meters to the left of the booster's middle.
  (right, middle) = pixel_of(tab, -2.0, 6.6)
  label = label_of(tab, "Poke my nose", rows: (middle - 40.0, middle + 20.0))
  expect label.x < right - 64.0 < label.x + label.width
  for column in 0..=33 {
    for y in [label.y - 2.0, label.y + 3.0, label.y + 14.0] {
      expect color_at(tab, xy(right - 130.0 + 4.0 * F64(column), y)) != mint
    }
  }
}
