// How the page's tests read the canvas back, as someone who's looking at it would.
import test_tabs { BoundingBox, BrowserTab, TestColor, css }
import ./vector { Vector, xy }

// The labels and the elastic's knob are cream. The speech bubble, the fuel and a lit foot are mint.
pub const cream = TestColor { r: 255, g: 244, b: 220, a: 255 }
pub const mint = TestColor { r: 62, g: 230, b: 193, a: 255 }

// The pixel of the canvas that shows this point of the world, while the camera is at rest. It then
// shows 15 meters from top to bottom, with sea level 2 meters up.
pub fn pixel_of(tab: BrowserTab, x: F64, y: F64) -> (F64, F64) {
  box = tab.bounding_box(css("#stage"))
  scale = min(box.width, box.height) / 15.0
  (box.width / 2.0 + scale * x, box.height - scale * (y + 2.0))
}

pub fn color_at(tab: BrowserTab, pixel: Vector) -> TestColor {
  tab.color_at(css("#stage"), pixel.x, pixel.y)
}

// The color of this point of the world, while the camera is at rest.
pub fn color_of(tab: BrowserTab, point: Vector) -> TestColor {
  (x, y) = pixel_of(tab, point.x, point.y)
  color_at(tab, xy(x, y))
}

// The last pixel that has this color, going by this stride.
pub fn end_of(tab: BrowserTab, color: TestColor, from: Vector, stride: Vector) -> Vector {
  stage = tab.bounding_box(css("#stage"))
  var last = from
  loop {
    next = last + stride
    is_inside = 0.0 <= next.x < stage.width and 0.0 <= next.y < stage.height
    if not is_inside or color_at(tab, next) != color { return last }
    last = next
  }
}

// The first and the last row of pixels to search.
pub type Rows = (F64, F64)

pub fn bubble_of(tab: BrowserTab, text: Str, rows: Rows? = none) -> BoundingBox {
  pill_of(tab, text, mint, rows) else panic("the bubble isn't whole")
}

pub fn label_of(tab: BrowserTab, text: Str, rows: Rows? = none) -> BoundingBox {
  pill_of(tab, text, cream, rows) else panic("the label isn't whole")
}

// Finds a pill of this color that's as wide as this text's, by its margins above and below the
// letters. One that the picture's edge has cut isn't found.
pub fn pill_of(tab: BrowserTab, text: Str, color: TestColor, rows: Rows? = none) -> BoundingBox? {
  stage = tab.bounding_box(css("#stage"))
  (first_row, last_row) = rows else (0.0, stage.height - 6.0)
  width = 8.0 * F64(text.char_count()) + 32.0
  for row in 0..=((last_row - first_row) / 6.0).to_int_clamped(0, 999) {
    for column in 1..(stage.width / (width - 30.0) + 1.0).to_int_clamped(0, 999) {
      found = xy(min(F64(column) * (width - 30.0), stage.width - 20.0), first_row + 6.0 * F64(row))
      if color_at(tab, found) != color { continue }
      top = end_of(tab, color, found, xy(0.0, -1.0)).y
      margins = [xy(found.x, top + 3.0), xy(found.x, top + 24.0)]
      if top == 0.0 or margins.any(it => color_at(tab, it) != color) { continue }

      // In these two rows, each round end is about six pixels in. A tail may lengthen one of them.
      for start in margins {
        left = end_of(tab, color, start, xy(-2.0, 0.0)).x
        right = end_of(tab, color, start, xy(2.0, 0.0)).x
        if (right - left).is_near(width - 13.0, 3.5) {
          return BoundingBox { x: (left + right - width) / 2.0, y: top, width, height: 28.0 }
        }
      }
    }
  }

  none
}
