// A flight that tests can start from, but the page can't. It's here since it sets readonly fields.
import ./barge
import ./tank { Tank }

// A booster in a still hover, over a sea that has been running for this long.
pub fn hovering_at(sea_seconds: F64, baffles: Baffles, weather: Weather) -> Flight {
  var flight = Flight(baffles, weather)
  flight.world.sea.seconds = sea_seconds
  flight.world.barge.pose = barge.afloat_on(flight.world.sea)
  flight.world.booster.pose.position.y = flight.world.barge.pose.position.y + 6.3
  flight.world.tank = Tank(flight.world.booster, baffles)
  flight
}
