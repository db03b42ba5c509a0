// A pointer holds the booster and keeps still, while the view and the hand move each other.
import ./booster
import ./camera { Camera, View, home }
import ./flight { Flight }
import ./logbook { Logbook }
import ./stunts { Stunt }
import ./vector { Vector, xy }

// `size` is the canvas's, and `height` is that of the point that's held, along the booster.
data Hold {
  flight: Flight,
  size: Vector,
  pixel: Vector,
  height: F64,
  view: View = home,
  has_had_stalemate: Bool = false,
}

fn Hold.camera(self) -> Camera { Camera(@view, @size.x, @size.y) }

// This does what the page does, at 60 frames a second.
fn Hold.wait(edit self, seconds: Int) {
  for _ in 0..60 * seconds {
    @flight.pull(xy(0.0, @height), @camera().to_world(@pixel))
    for _ in 0..2 { @flight.step() }
    if Stunt.stalemate.is_done(@flight, Logbook {}, none) { @has_had_stalemate = true }
    center = @flight.world.booster.part(Vector {})
    @view = @view.following(center, 1.0 / 60.0, is_dragged: true)
    shown = @camera().picture()
    for corner in booster.corners {
      place = @flight.world.booster.pose.to_world(corner)
      expect shown.left < place.x < shown.right and shown.bottom < place.y < shown.top
    }
  }
}

// The view pulls back as the booster goes out, which takes the hand further out in its turn.
test "wherever a pointer keeps still, even off the canvas, the booster isn't carried away" {
  set_time_limit(120s)
  size = each(xy(390.0, 523.0), xy(644.0, 310.0), xy(1560.0, 717.0))
  pixel = xy(size.x * each(-0.4, 0.0, 0.9, 1.4), size.y * each(-0.5, 0.0, 0.3, 1.2))
  var hold = Hold { flight: Flight(each(0, 3), :rolling), size, pixel, height: 0.0 }
  for _ in 0..120 {
    hold.wait(1)
    expect hold.flight.world.booster.pose.position.length() < 20.0
  }

  hold.flight.let_go()
  for _ in 0..120 * 90 { hold.flight.step() }
  expect hold.flight.plan.phase == :landed
}

test "a hold about 8 meters aside ends in a stalemate, with the view at rest" {
  set_time_limit(120s)
  (x, y) = (each(-8.0, 7.6, 8.0, 8.4), each(6.9, 7.3, 7.7))

  // This is the canvas of a window that's 1280 by 800.
  var hold = Hold {
    flight: Flight(3, :glassy),
    size: xy(920.0, 717.0),
    pixel: xy(460.0 + 47.8 * x, 717.0 - 47.8 * (y + 2.0)),
    height: each(-0.2, 0.0, 0.2),
  }

  hold.wait(20)
  expect hold.has_had_stalemate
  at_rest = hold.camera().origin
  hold.wait(20)
  expect (hold.camera().origin - at_rest).length() < 1.0
}
