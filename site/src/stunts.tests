// Each stunt can be pulled off by what the page lets a player do, and none happens by itself.
import ./flying { Story }
import ./mischief { Mischief, nose_poke }
import ./sea { Weather }
import ./vector { xy }

// The stunts that come of a script, in which each deed is followed by a wait of some seconds.
fn stunts_from(
  baffles: Int,
  script: [(Mischief, F64)],
  weather: Weather = :rolling,
) -> List<Stunt> {
  var story = Story { flight: Flight(baffles, weather) }
  for (deed, seconds) in script {
    deed.inflict_on(edit story.flight)
    story.fly((120.0 * seconds).to_int_clamped())
  }

  story.stunts
}

const poke = nose_poke(:right)

// This is as hard as a flick of the tail can be.
const tail_flick = Mischief.poke(xy(0.0, -2.0), xy(-7.7, 0.0))

test "watching the opening flight earns nothing" (weather: Weather) {
  expect stunts_from(each(0, 2), [(poke, 90.0)], weather).is_empty()
}

expect stunts_from(0, [(:let_go, 3.0), (poke, 1.0)]) == [:go_around]
expect stunts_from(0, [(:let_go, 10.0), (poke, 1.0)]) == [:hot_foot]
expect stunts_from(1, [(:hang(:left), 30.0)]) == [:lopsided]
expect stunts_from(3, [(poke, 15.0)]) == [:dignified]
expect stunts_from(3, [(:pull(xy(0.0, 0.0), xy(5.0, 7.3)), 15.0)]) == [:stalemate]
expect stunts_from(0, [(tail_flick, 5.0)]).is_empty()
expect stunts_from(0, [(tail_flick, 0.5), (tail_flick, 4.0)]) == [:keeled_over, :splashdown]
expect stunts_from(0, List.filled(6, (poke, 9.9))).is_empty()
expect stunts_from(0, List.filled(6, (poke, 10.0))) == [:filibuster]
