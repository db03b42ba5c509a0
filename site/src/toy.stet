// The page's state, and the clock that moves it.
import ./body { step_seconds }
import ./booster
import ./camera
import ./flight { Flight }
import ./vector { xy }

pub var flight = first_flight()
pub var frame = camera.home

// The time that has passed since the last whole step.
pub var spare_seconds = 0.0

// The page opens on a booster that's just been poked, so that there's a fight to watch.
fn first_flight() -> Flight {
  var first = Flight(0, :rolling)
  first.poke(booster.nose, xy(7.0, 0.0))
  first
}

pub fn advance(seconds: F64) {
  @spare_seconds += seconds
  while @spare_seconds >= step_seconds {
    @spare_seconds -= step_seconds
    @flight.step()
  }

  @frame = @frame.following(@flight.world.booster.pose.position, seconds)
}
