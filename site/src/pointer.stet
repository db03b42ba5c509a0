// Follows one pointer at a time over the canvas.
import ./camera { Camera }
import ./current
import ./gesture { Gesture, Touch }
import ./race
import ./toy/player
import ./toy/viewpoint
import ./vector { Vector, xy }

data Grip { pointer_id: Int, gesture: Gesture, pixel: Vector }

var grip: Grip? = none
var hovered: Touch? = none

pub live is_dragging = @grip?.gesture is some(:dragging(_, _))

pub live cursor = if @grip?.gesture is some(:pressing(_, _, _) | :dragging(_, _)) {
  "holding"
} else if @hovered is some(touch)
    and gesture.part_at(current.flight.world, touch.place()) is not none {
  "over"
} else {
  "free"
}

pub fn press(event: PointerEvent) {
  if event.button != 0 or @grip is some(other) and other.pointer_id != event.id { return }
  interrupt()
  (begun, outcome) = gesture.begin(current.flight.world, touch_of(event))
  @grip = Grip { pointer_id: event.id, gesture: begun, pixel: xy(event.x, event.y) }
  if outcome is some(deed) { player.pester(deed) }
}

pub fn move(event: PointerEvent) {
  @hovered = touch_of(event)
  held = gesture_of(event) else return
  (next, outcome) = held.moved(current.flight.world, touch_of(event))
  @grip = Grip { pointer_id: event.id, gesture: next, pixel: xy(event.x, event.y) }
  if outcome is some(deed) { player.pester(deed) }
}

// The view can move under a pointer that keeps still, which then points somewhere new.
// That's no new touch, so it doesn't end a pause.
pub fn follow_view(camera: Camera) {
  claim if (old @grip) is some(Grip { gesture: :dragging(point, _), pixel, .. }) {
    identical(
      current.race,
      race.after(old current.race, :both(:pester(:pull(point, camera.to_world(pixel))))),
    )
  } else {
    identical(current.race, old current.race)
  }

  // The knob is drawn at the hand, so it's then under the pointer, wherever that is.
  claim if (old @grip) is some(Grip { gesture: :dragging(_, _), pixel, .. }) {
    current.race.booster.world.tether is some(elastic)
      and identical(elastic.hand, camera.to_world(pixel))
  }

  if edit @hovered is some(touch) { touch.camera = camera }
  held = @grip else return
  if held.gesture is :dragging(point, _) {
    current.allow(:pester(:pull(point, camera.to_world(held.pixel))))
  }
}

pub fn release(event: PointerEvent) {
  held = gesture_of(event) else return
  @grip = none
  for deed in held.released(current.flight.world, touch_of(event)) { player.pester(deed) }
}

pub fn cancel(event: PointerEvent) {
  if gesture_of(event) is not none { interrupt() }
}

// A button that's let go while another window has the focus may never be reported.
task let_go_on_blur {
  loop {
    await Window.wait_for(["blur"])
    interrupt()
  }
}

fn interrupt() {
  held = @grip.take() else return
  for deed in held.gesture.interrupted() { player.pester(deed) }
}

fn gesture_of(event: PointerEvent) -> Gesture? {
  held = try @grip
  if held.pointer_id == event.id { held.gesture } else { none }
}

fn touch_of(event: PointerEvent) -> Touch {
  camera = Camera(viewpoint.view, event.width, event.height)
  Touch { pixel: xy(event.x, event.y), camera, seconds: event.time_stamp / 1000.0 }
}
