// What the player has to be able to see and press, on screens of many sizes.
import random
import test_tabs { BoundingBox, BrowserTab, css, wait }
import ./barge
import ./bounds { Bounds }
import ./canvas { pixel_of }
import ./sea { Sea }
import ./vector { Vector, xy }
import ./visitor {
  click_buttons, comes_to_verdict, holds, open_landed_toy, open_paused_toy, open_praised_toy,
  open_toy, open_waiting_toy, press_keys, screens,
}

with test_tabs

fn window_of(width: Int, height: Int) -> BoundingBox {
  BoundingBox { x: 0.0, y: 0.0, width: F64(width), height: F64(height) }
}

fn expect_all_in_view(tab: BrowserTab, width: Int, height: Int) {
  window = window_of(width, height)
  land_now = tab.bounding_box("Land now")
  for box in tab.bounding_boxes(css("#stage, .tools button, .dock button, .ghost-switch")) {
    expect holds(window, box) and not box.overlaps(land_now)
  }

  // The panel may scroll by itself, so being in the window isn't enough for a gauge.
  panel = tab.bounding_box(css("aside"))
  parts = tab.bounding_boxes(css(":is(#swivel, #thrust, #calm) :is(b, small, .reading, .track)"))
  expect parts.size == 12 and not tab.overflows_horizontally(css("html, aside"))
  expect holds(window, land_now) and holds(panel, land_now)
  expect not tab.overflows_horizontally("Land now")
  for index, part in parts {
    expect holds(window, part) and holds(panel, part) and not part.overlaps(land_now)
    expect not parts[..index].any(other => other.overlaps(part))
  }
}

test "the page fits a phone, with the booster and all of the buttons on the first screen" {
  tab = open_toy()
  tab.resize(each(360, 390), 740)
  expect not tab.overflows_horizontally(css("html"))
  dock = tab.bounding_box(css(".dock"))
  expect dock.y + dock.height <= 740.0
  (title, tools) = (tab.bounding_box(css("h1")), tab.bounding_box(css(".tools")))
  expect title.x + title.width <= tools.x
}

test "from 320 pixels up, nothing sticks out and the tools don't cover the title" {
  set_time_limit(120s)
  tab = open_toy()
  tab.click("Pause")
  for width in 320..=1000 by 20 {
    tab.resize(width, 568)
    expect not tab.overflows_horizontally(css("html"))
    expect not tab.bounding_box(css("h1")).overlaps(tab.bounding_box(css(".tools")))
  }
}

test "a short phone shows Land now, and on a narrow one it covers no reading" {
  tab = open_toy(has_touch_screen: true)
  tab.click("Poke left")
  tab.click("Poke left")
  wait(200ms)
  expect tab.texts(css("#swivel .reading")) == ["20° right"]
  for (width, height) in [(375, 667), (360, 640), (390, 664), (320, 740)] {
    tab.resize(width, height)
    button = tab.bounding_box("Land now")
    expect holds(window_of(width, height), button)
    expect not tab.bounding_boxes(css(".gauge *")).any(part => part.overlaps(button))
  }
}

test "a phone shows the booster, the buttons and the limits together, held either way" {
  tab = open_toy()
  (width, height) = each((390, 844), (844, 390))
  tab.resize(width, height)
  tab.click("Poke right")
  wait(200ms)
  expect_all_in_view(tab, width, height)
  expect tab.texts(css("#swivel small, #swivel .reading")) == ["up to 20° each way", "20° left"]
  expect tab.texts(css("#thrust small")) == ["30% to 100% when lit"]
  expect tab.texts(css("#calm .reading")) == ["0 of 240"]
}

test "every screen shows the booster, the buttons and the limits together" {
  set_time_limit(120s)

  // These have the longest readings: "20° left" in one, and "240 of 240" in the other.
  tab = if each(true, false) { open_toy(has_touch_screen: true) } else { open_landed_toy() }
  wait(200ms)
  for (width, height) in screens {
    tab.resize(width, height)
    expect_all_in_view(tab, width, height)
  }
}

// Where the window shows this part of the world, while the camera is at rest.
fn box_of(tab: BrowserTab, part: Bounds) -> BoundingBox {
  (left, top) = pixel_of(tab, part.left, part.top)
  (right, bottom) = pixel_of(tab, part.right, part.bottom)
  BoundingBox { x: left, y: top, width: right - left, height: bottom - top }
}

// All that these points of the barge's own pass through, in a whole round of the roughest sea.
fn sweep_of(points: [Vector]) -> Bounds {
  places = List
    .filled_by(630, tenths => {
      deck = barge.afloat_on(Sea { ..Sea(:rough), seconds: F64(tenths) / 10.0 })
      points.map(point => deck.to_world(point))
    })
    .flat_map(some_places => some_places)

  Bounds.around(places)
}

// The deck as it's drawn, and a booster's feet and nose when it stands at either edge of the pad.
const deck_room = sweep_of([xy(-6.05, 0.0), xy(6.05, 0.0), xy(-6.05, -0.16), xy(6.05, -0.16)])
const booster_room = sweep_of([xy(-4.45, 0.0), xy(4.45, 0.0), xy(-2.4, 6.8), xy(2.4, 6.8)])

fn expect_card_clear(tab: BrowserTab) {
  card = tab.bounding_box(css(".landing"))
  expect holds(tab.bounding_box(css("#stage")), card)
  expect tab.bounding_boxes(css(".landing *")).all(part => holds(card, part))
  expect not card.overlaps(box_of(tab, deck_room))
  expect not card.overlaps(box_of(tab, booster_room))
  expect not tab.bounding_boxes(css("h1, .tools")).any(box => box.overlaps(card))
}

test "on every screen and any sea, the card is clear of the booster, the deck and the tools" {
  set_time_limit(120s)

  // Buttons are taller on a touch screen.
  tab = open_landed_toy(has_touch_screen: each(false, true))

  // This adds a line to the card. The wait lets it grow to its full size.
  tab.click("0 baffles")
  wait(500ms)
  for (width, height) in screens {
    tab.resize(width, height)
    expect_card_clear(tab)
  }

  tab.resize(844, 390)
  tab.click("Launch again")
  wait(200ms)
  expect tab.count(css(".landing")) == 0
}

fn expect_notices_clear(tab: BrowserTab, count: Int) {
  notices = tab.bounding_boxes(css(".toast"))
  expect notices.size == count
  for box in tab.bounding_boxes(css("button:not(.toast *), .landing")) {
    expect not notices.any(notice => notice.overlaps(box))
  }
}

// Resizing takes no time on the page's clock, so the notices stay up throughout.
fn expect_notices_clear_everywhere(tab: BrowserTab, count: Int) {
  for (width, height) in screens {
    tab.resize(width, height)
    expect_notices_clear(tab, count)
    window = window_of(width, height)
    expect tab.bounding_boxes(css(".toast")).all(notice => holds(window, notice))
  }
}

test "on every screen, the stunts' notices cover no button and leave the card clear" {
  set_time_limit(120s)
  tab = open_praised_toy()
  expect tab.count(css(".landing")) == 1
  expect_notices_clear_everywhere(tab, 2)
  tab.click("Poke right")
  wait(500ms)
  expect_notices_clear_everywhere(tab, 3)
  tab.click("How it works")
  wait(300ms)
  expect_notices_clear_everywhere(tab, 3)
}

test "nor do they when a phone has been scrolled, with or without the help" {
  set_time_limit(120s)
  tab = open_praised_toy()
  tab.resize(390, 844)
  for _ in 0..11 {
    tab.scroll_by(css(".dock"), 0.0, 40.0)
    expect_notices_clear(tab, 2)
  }

  expect tab.bounding_box(css("#stage")).y < -400.0
  tab.press("?")
  wait(300ms)
  close = tab.bounding_box("Close")
  expect not tab.bounding_boxes(css(".toast")).any(notice => notice.overlaps(close))
}

fn expect_scoreboard_clear(tab: BrowserTab, width: Int, height: Int) {
  expect_all_in_view(tab, width, height)
  board = tab.bounding_box(css("#scoreboard"))
  window = window_of(width, height)
  expect holds(window, board) and holds(tab.bounding_box(css("aside")), board)
  expect not tab.overflows_horizontally(css("#scoreboard, #verdict"))
  parts = tab.bounding_boxes(css(".racer > *, #verdict"))
  expect parts.size == 9
  for index, part in parts {
    expect holds(board, part) and not parts[..index].any(other => other.overlaps(part))
  }

  // The deck and the booster are on the stage.
  others = tab.bounding_boxes(css("button, .landing, .toast, #stage"))
  expect not others.any(other => other.overlaps(board))
}

test "on every screen, the scoreboard is in view and clear of the rest, and moves no scenery" {
  set_time_limit(120s)
  tab = open_praised_toy()
  scenes = screens.map(((width, height)) => {
    tab.resize(width, height)
    tab.bounding_box(css("#stage"))
  })

  press_keys(tab, ["g", "right"])
  wait(500ms)
  expect_notices_clear_everywhere(tab, 3)
  for index, (width, height) in screens {
    tab.resize(width, height)
    expect_scoreboard_clear(tab, width, height)
    expect tab.bounding_box(css("#stage")) == scenes[index]
  }
}

test "on every screen, the verdict and the card can be seen together" {
  set_time_limit(120s)
  tab = open_paused_toy()
  click_buttons(tab, ["3 baffles", "Ghost", "1 baffle for the ghost", "Pause"])
  expect comes_to_verdict(tab) == "Booster wins by 3.7 s"
  for (width, height) in screens {
    tab.resize(width, height)
    expect_scoreboard_clear(tab, width, height)
    expect holds(tab.bounding_box(css("#stage")), tab.bounding_box(css(".landing")))
  }

  // Each is one line, which is a quarter taller than its letters. The browser lays them out in
  // 64ths of a pixel.
  tab.resize(1280, 800)
  expect tab.bounding_boxes(css("#verdict, #headline")).map(box => box.height.round_to(1))
    == [23.0, 23.0]
}

test "on a phone, the scoreboard is clear while the booster's card waits for the ghost" {
  set_time_limit(120s)
  (width, height) = each((844, 390), (390, 844))
  expect_scoreboard_clear(open_waiting_toy(width, height), width, height)
}

// A toy with the ghost's verdict and the tallest card.
fn open_raced_toy(has_touch_screen: Bool) -> BrowserTab {
  tab = open_paused_toy(has_touch_screen)
  press_keys(tab, ["g", "n"])
  expect comes_to_verdict(tab) == "Ghost wins by 12.1 s"
  tab
}

test "an upright phone that's wide for its height shows the whole verdict, and a clear card" {
  set_time_limit(120s)
  tab = open_raced_toy(has_touch_screen: true)
  for (width, height) in [(480, 800), (440, 780), (390, 750), (375, 740)] {
    tab.resize(width, height)
    expect_scoreboard_clear(tab, width, height)
    expect_card_clear(tab)
  }
}

// README.md's table of sizes. Where that gives no upper limit, this has a large screen's.
table Range      | narrowest: Int | widest: Int | shortest: Int | tallest: Int {
  small_upright  | 360            | 390         | 740           | 1000
  medium_upright | 391            | 440         | 780           | 1000
  large_upright  | 441            | 480         | 800           | 1100
  sideways       | 640            | 1920        | 360           | 480
  window         | 481            | 879         | 630           | 1200
  wide_window    | 880            | 1920        | 560           | 1200
}

test "at the limits that README.md gives, and between them, the first screen has all that it should" {
  set_time_limit(240s)
  (range, tab) = (each(Range.all), open_raced_toy(has_touch_screen: each(true, false)))
  var dice = random.new(1)
  corners =
    [range.narrowest, range.widest].flat_map(it => [(it, range.shortest), (it, range.tallest)])
  drawn = List.filled_by(4, index => {
    extra_height = if index < 2 { 0 } else { dice.below(range.tallest - range.shortest) }
    (range.narrowest + dice.below(range.widest - range.narrowest), range.shortest + extra_height)
  })

  for (width, height) in corners + drawn {
    tab.resize(width, height)
    expect_scoreboard_clear(tab, width, height)
    if range.widest <= 480 { expect_card_clear(tab) }
  }
}
