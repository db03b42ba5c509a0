// That every remark and label can be read. These find them in the canvas, as a reader would.
import test_tabs { BoundingBox, BrowserTab, TestColor, css, wait }
import ./vector { Vector, xy }
import ./visitor { comes_to, holds, open_paused_toy, open_toy, pixel_of }

with test_tabs

const bubble_color = TestColor { r: 62, g: 230, b: 193, a: 255 }
const label_color = TestColor { r: 255, g: 244, b: 220, a: 255 }

// Finds a pill of this color that's as wide as this text's, by its margins above and below the
// letters. One that the picture's edge has cut isn't found.
fn pill_of(tab: BrowserTab, text: Str, color: TestColor) -> BoundingBox? {
  stage = tab.bounding_box(css("#stage"))
  width = 8.0 * F64(text.char_count()) + 32.0
  for row in 0..(stage.height / 6.0).to_int_clamped(0, 999) {
    for column in 1..(stage.width / (width - 30.0) + 1.0).to_int_clamped(0, 999) {
      found = xy(min(F64(column) * (width - 30.0), stage.width - 20.0), 6.0 * F64(row))
      if tab.color_at(css("#stage"), found.x, found.y) != color { continue }
      top = end_of(tab, color, found, xy(0.0, -1.0)).y
      margins = [xy(found.x, top + 3.0), xy(found.x, top + 24.0)]
      if top == 0.0 or margins.any(it => tab.color_at(css("#stage"), it.x, it.y) != color) {
        continue
      }

      // In these two rows, each round end is about six pixels in. A tail may lengthen one of them.
      for start in margins {
        left = end_of(tab, color, start, xy(-2.0, 0.0)).x
        right = end_of(tab, color, start, xy(2.0, 0.0)).x
        if (right - left).is_near(width - 13.0, 3.5) {
          return BoundingBox { x: (left + right - width) / 2.0, y: top, width, height: 28.0 }
        }
      }
    }
  }

  none
}

// The last pixel that has this color, going by this stride.
fn end_of(tab: BrowserTab, color: TestColor, from: Vector, stride: Vector) -> Vector {
  stage = tab.bounding_box(css("#stage"))
  var last = from
  loop {
    next = last + stride
    is_inside = 0.0 <= next.x < stage.width and 0.0 <= next.y < stage.height
    if not is_inside or tab.color_at(css("#stage"), next.x, next.y) != color { return last }
    last = next
  }
}

fn expect_readable(tab: BrowserTab, pill: BoundingBox) {
  expect holds(tab.bounding_box(css("#stage")), pill)
  covers = tab.bounding_boxes(css(".scene > :not(#stage), .toast, [role=tooltip]"))
  expect not covers.any(cover => cover.overlaps(pill))
}

fn expect_remark(tab: BrowserTab, text: Str) {
  expect tab.name_of(css("#stage")).ends_with(text)
  expect_readable(tab, pill_of(tab, text, bubble_color) else panic("the bubble isn't whole"))
}

fn expect_remark_throughout(tab: BrowserTab, text: Str) {
  for pause in [100ms, 500ms, 500ms, 500ms] {
    wait(pause)
    expect_remark(tab, text)
  }
}

test "on a sideways phone, all that a hovering booster says can be read" {
  set_time_limit(240s)
  tab = open_toy(has_touch_screen: true)
  (width, height) = each((667, 375), (640, 360), (844, 390))
  tab.resize(width, height)
  tab.tap("3 baffles")
  expect_remark_throughout(tab, "Ahh, better.")
  expect comes_to(tab, "Coming down")
  expect_remark_throughout(tab, "Easy does it.")
  tab.tap("Poke right")
  expect_remark_throughout(tab, "Going around!")
}

test "a booster that's dragged up to the tools or the title can be read too" {
  set_time_limit(240s)
  tab = open_toy(has_touch_screen: true)
  tab.resize(844, 390)
  (x, y) = pixel_of(tab, 0.0, 7.5)
  tab.finger_down(css("#stage"), x, y)
  tab.finger_move(css("#stage"), each(190.0, 560.0), 5.0)

  // It's on its way at the first press, and has arrived by the second.
  for _ in 0..2 {
    wait(1s)
    tab.press("b")
    expect_remark_throughout(tab, "Ahh, better.")
  }
}

test "the bubble ducks under a tool's tooltip" {
  tab = open_paused_toy()
  tab.resize(667, 375)
  tab.click("3 baffles")
  tab.hover("Slow motion")
  wait(500ms)
  expect tab.texts(css("[role=tooltip]")) == ["Slow motion"]
  expect_remark(tab, "Ahh, better.")
}

fn label_of(tab: BrowserTab, text: Str) -> BoundingBox {
  pill_of(tab, text, label_color) else panic("the label isn't whole")
}

test "the smallest sideways phone opens with all three labels, each clear of the rest" {
  set_time_limit(120s)
  tab = open_paused_toy(has_touch_screen: true)
  tab.resize(640, 360)
  wait(100ms)
  labels = ["Poke my nose", "Drag me", "Hang a weight"].map(text => label_of(tab, text))
  for label in labels { expect_readable(tab, label) }
  expect labels[0].y + 28.0 < labels[1].y and labels[1].y + 28.0 < labels[2].y

  tab.tap("Left")
  wait(100ms)
  expect_remark(tab, "Oof.")
}

test "a label's pulsing ring stays behind its words" {
  set_time_limit(120s)
  tab = open_toy(has_touch_screen: true)
  tab.resize(844, 390)
  tab.tap("3 baffles")
  (x, y) = pixel_of(tab, 0.0, 7.5)
  tab.finger_down(css("#stage"), x, y)
  tab.finger_move(css("#stage"), x - 100.0, y)
  wait(8s)

  // The foot's ring now spreads as far as the label. This row of that is just under the letters.
  for _ in 0..4 {
    wait(300ms)
    label = label_of(tab, "Hang a weight")
    start = xy(label.x + 14.0, label.y + 24.0)
    expect end_of(tab, label_color, start, xy(1.0, 0.0)).x > label.x + label.width - 14.0
  }
}
