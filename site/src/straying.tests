// Hard flicks on a phone, which can send the ghost out of the picture.
import test_tabs { BrowserTab, TestColor, css, wait }
import ./booster
import ./camera { Camera, View, home }
import ./flying { fly, opening_with }
import ./gesture { Touch }
import ./race { Race }
import ./vector { Vector, xy }
import ./visitor { open_paused_toy }

with test_tabs

// One tab has the ghost and one hasn't. A twin of the race and the view says what they should show.
data Trial { haunted: BrowserTab, plain: BrowserTab, twin: Race, size: Vector, view: View = home }

fn Trial.camera(self) -> Camera { Camera(@view, @size.x, @size.y) }

fn Trial.pixel_of(self, place: Vector) -> Vector {
  camera = @camera()
  camera.origin + xy(place.x, -place.y) * camera.pixels_per_meter
}

// The swipe takes no time, so it's as hard as a flick can be.
fn Trial.flick_nose(edit self) {
  world = @twin.booster.world
  nose = @pixel_of(world.booster.pose.to_world(booster.nose))
  from = Touch { pixel: xy(nose.x.round() - 50.0, nose.y.round()), camera: @camera(), seconds: 0.0 }
  to = Touch { ..from, pixel: from.pixel + xy(60.0, 0.0) }
  for tab in [@haunted, @plain] {
    tab.point_at(css("#stage"), from.pixel.x, from.pixel.y)
    tab.pointer_down()
    tab.point_at(css("#stage"), to.pixel.x, to.pixel.y)
    tab.pointer_up()
  }

  (moved, first_deed) = gesture.begin(world, from).0.moved(world, to)
  deed = first_deed else panic("the swipe missed")
  for it in [deed] + moved.released(world, to) { @twin.play(:both(:pester(it))) }
}

fn Trial.next_frame(edit self) {
  wait(100ms)
  fly(edit @twin, 12)
  @view = @view.following(@twin.booster.world.booster.part(Vector {}), 0.1)
}

// The sky's colors at the left edge show both how high the view reaches and where the sun is.
fn sky_of(tab: BrowserTab) -> List<TestColor> {
  [150.0, 250.0, 350.0].map(y => tab.color_at(css("#stage"), 1.0, y))
}

// Returns whether there's an arrow.
fn Trial.check_arrow(self) -> Bool {
  ghost = @twin.ghost else panic("the ghost is off")
  middle = @pixel_of(ghost.flight.world.booster.pose.position)
  (width, height) = (@size.x, @size.y)
  is_out = middle.x < 0.0 or middle.x > width or middle.y < 0.0 or middle.y > height
  expect @haunted.count(css("#ghost-arrow")) == if is_out { 1 } else { 0 }
  if not is_out { return false }

  box = @haunted.bounding_box(css("#ghost-arrow"))
  gaps = [box.x, box.y, width - box.x - box.width, height - box.y - box.height]
  expect gaps.all(gap => gap >= 0.0) and gaps.any(gap => gap < 4.0)

  turn = @haunted.attribute(css("#ghost-arrow polygon"), "transform") else ""
  degrees = turn.strip_prefix("rotate(")?.strip_suffix(")")?.to_float() else panic("no angle")
  way = (middle - xy(box.x + box.width / 2.0, box.y + box.height / 2.0)).direction()
  expect way.dot(xy(1.0, 0.0).turned(degrees.to_radians())) > 0.99
  true
}

test "the view follows the booster alone, and an arrow points to a ghost that it has left out" {
  set_time_limit(300s)
  (haunted, plain) = (open_paused_toy(), open_paused_toy())
  haunted.press("g")
  for tab in [haunted, plain] {
    tab.resize(390, 844)
    tab.press("p")
  }

  stage = haunted.bounding_box(css("#stage"))
  twin = opening_with([:toggle_ghost])
  var trial = Trial { haunted, plain, twin, size: xy(stage.width, stage.height) }
  var arrows = 0
  for tenths in 0..130 {
    if tenths is 40 | 50 | 60 | 70 | 80 { trial.flick_nose() }
    trial.next_frame()
    if trial.check_arrow() { arrows += 1 }
    if tenths % 10 == 9 {
      expect haunted.texts(css(".reading")) == plain.texts(css(".reading"))
      expect sky_of(haunted) == sky_of(plain)
    }
  }

  expect arrows > 10
}
