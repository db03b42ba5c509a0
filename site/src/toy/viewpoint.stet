// The view that the page is showing, which follows the booster.
import ../camera
import ../current
import ../pointer
import ../vector { Vector }

pub var view = camera.home

// Call this once in each frame, with the seconds of flight that the frame took.
internal fn follow(seconds: F64) {
  center = current.flight.world.booster.part(Vector {})
  @view = @view.following(center, seconds, is_dragged: pointer.is_dragging)
}
