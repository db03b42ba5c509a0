// What the page's tests share: ways to open the toy, to play it and to read it. canvas.tests has
// those that read the picture.
import test_tabs { BoundingBox, BrowserTab, becomes_true, css, open_blank_tab, wait }
import ./canvas { pixel_of }

// Phones held upright and sideways, then tablets, and then windows on a desktop.
pub const screens: List<(Int, Int)> = [
  (360, 740), (375, 812), (390, 844), (412, 915), (430, 932),
  (640, 360), (667, 375), (740, 360), (812, 375), (844, 390), (915, 412), (932, 430),
  (600, 960), (768, 1024), (820, 1180), (1024, 600), (1024, 768), (1180, 820),
  (700, 700), (880, 600), (900, 700), (1280, 450), (1280, 600), (1280, 800), (1920, 1080),
]

// Ten frames a second is the fewest at which the toy keeps up with the clock.
pub fn open_toy(has_touch_screen: Bool = false) -> BrowserTab {
  tab = open_blank_tab()
  if has_touch_screen { tab.add_touch_screen() }
  tab.visit("/")
  tab.set_frame_rate(10)
  tab
}

// A first visit with reduced motion, which is paused at the opening poke.
pub fn open_paused_toy(has_touch_screen: Bool = false) -> BrowserTab {
  tab = open_blank_tab()
  if has_touch_screen { tab.add_touch_screen() }
  tab.set_reduced_motion(true)
  tab.visit("/")
  tab.set_frame_rate(10)
  tab
}

// A toy whose booster is hovering still, with its center at (0, 7.3).
pub fn open_steady_toy() -> BrowserTab {
  tab = open_toy()
  click_buttons(tab, ["3 baffles", "Glassy"])
  expect comes_to(tab, "Coming down")
  tab
}

// A toy with a calm tank, which has landed.
pub fn open_landed_toy(has_touch_screen: Bool = false) -> BrowserTab {
  tab = open_toy(has_touch_screen)
  tab.click("3 baffles")
  expect comes_to(tab, "Landed")
  tab
}

// A toy that has just landed with two stunts at once. A poke then makes three, which is the most
// that show.
pub fn open_praised_toy() -> BrowserTab {
  tab = open_toy(has_touch_screen: true)
  click_buttons(tab, ["3 baffles", "Glassy", "Left"])
  expect comes_to(tab, "Landed")
  wait(500ms)
  tab
}

// A phone that's paused just after its booster has landed, while the ghost is still up.
pub fn open_waiting_toy(width: Int, height: Int) -> BrowserTab {
  tab = open_paused_toy(has_touch_screen: true)
  tab.resize(width, height)
  click_buttons(tab, ["3 baffles", "Ghost", "Land now"])
  expect comes_to(tab, "Landed")
  tab.press("p")
  wait(500ms)
  tab
}

pub fn press_keys(tab: BrowserTab, keys: [Str]) {
  for key in keys { tab.press(key) }
}

pub fn click_buttons(tab: BrowserTab, buttons: [Str]) {
  for button in buttons { tab.click(button) }
}

// Moves the pointer to this point of the world, while the camera is at rest.
pub fn point(tab: BrowserTab, x: F64, y: F64) {
  (across, down) = pixel_of(tab, x, y)
  tab.point_at(css("#stage"), across, down)
}

pub fn comes_to(tab: BrowserTab, wanted: Str, within: Duration = 45s) -> Bool {
  becomes_true(within, () => headline(tab) == wanted)
}

pub fn comes_to_verdict(tab: BrowserTab) -> Text {
  expect becomes_true(60s, () => verdict(tab) != "")
  verdict(tab)
}

pub fn is_pressed(tab: BrowserTab, button: Str) -> Bool {
  state = tab.attribute(button, "aria-pressed")
  expect state == "true" or state == "false"
  state == "true"
}

pub fn headline(tab: BrowserTab) -> Text { tab.texts(css("#headline")).join("") }

pub fn reading(tab: BrowserTab, gauge: Str) -> Text { tab.texts(css("#{gauge} .reading")).join("") }

pub fn calm_steps(tab: BrowserTab) -> Int {
  reading(tab, "calm").cut(' ').0.to_int() else panic("the gauge doesn't begin with a count")
}

// The chart gains a point every six steps, for the first six seconds.
pub fn steps_taken(tab: BrowserTab) -> Int {
  points = tab.attribute(css("polyline.swivel"), "points") else panic("the chart has no points")
  6 * points.split(' ').list().size
}

pub fn chosen(tab: BrowserTab) -> List<Text> { tab.texts(css(".dock [aria-pressed=true]")) }

// The baffles, the phase and the stopwatch that the scoreboard gives the "booster" or the "ghost".
pub fn racer(tab: BrowserTab, id: Str) -> List<Text> { tab.texts(css("#{id} span")) }

pub fn verdict(tab: BrowserTab) -> Text { tab.texts(css("#verdict")).join("") }

pub fn card_figures(tab: BrowserTab) -> List<Text> { tab.texts(css(".landing dd")) }

pub fn earned(tab: BrowserTab) -> List<Text> { tab.texts(css(".earned b")) }

// What the booster is saying, as a screen reader is told it.
pub fn remark(tab: BrowserTab) -> Text? {
  (_, text) = tab.name_of(css("#stage")).cut_text("It says: ")
  text.map(words => Text(words))
}

pub fn holds(outer: BoundingBox, inner: BoundingBox) -> Bool {
  outer.x - 0.5 <= inner.x
    and inner.x + inner.width <= outer.x + outer.width + 0.5
    and outer.y - 0.5 <= inner.y
    and inner.y + inner.height <= outer.y + outer.height + 0.5
}
