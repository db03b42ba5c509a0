import ./flying { Story }
import ./mischief

test "a flight's events come in order, and its figures stop when it lands" {
  var story = Story { flight: Flight(3, :glassy) }
  story.fly(300)
  mischief.nose_poke(:right).inflict_on(edit story.flight)
  story.fly(300)
  expect story.logbook.seconds() == 5.0 and story.logbook.wave_offs == 1
  expect 10.0 < story.logbook.steepest_lean < 25.0

  story.fly(1500)
  expect story.events == [:cleared_to_land, :waved_off, :cleared_to_land, :landed]
  finished = story.logbook
  story.fly(600)
  expect story.logbook == finished
}

test "a launch and a knock each begin a new page" (is_knocked: Bool) {
  var story = Story { flight: Flight(3, :glassy) }
  story.fly(1200)
  if is_knocked {
    mischief.nose_poke(:left).inflict_on(edit story.flight)
  } else {
    story.flight.ask_for_launch()
  }

  story.fly(60)
  expect story.events.last() == if is_knocked { :knocked_off_deck } else { :launched }
  expect 0.3 < story.logbook.seconds() <= 0.5
}
