// What the flight's tests share: races to fly, things to do to them, and a record of what happens.
// flight.fakes has the one helper that needs a flight's insides.
import ./booster { Side }
import ./flight { Flight }
import ./logbook { Event, Logbook, event_of }
import ./mischief
import ./moves
import ./race { Race, Turn }
import ./sea { Weather }
import ./stunts { Stunt }
import ./tank { Baffles }
import ./vector { xy }

// The race that the page opens on, after these turns.
pub fn opening_with(turns: [Turn]) -> Race {
  var race = Race(moves.after(Flight(0, :rolling), :pester(mischief.nose_poke(:right))))
  for turn in turns { race.play(turn) }
  race
}

pub fn fly(edit race: Race, steps: Int) {
  for _ in 0..steps { race.play(:both(:step)) }
}

pub type Speed = Int where -12 <= it <= 12
pub type Place = Int where -20 <= it <= 20
pub type Height = Int where -3 <= it <= 3

// A deed or a choice about the ghost, whose numbers are ones that a player can bring about.
pub type Act =
  | poke(height: Height, across: Speed, up: Speed)
  | pull(height: Height, x: Place, y: Place)
  | let_go
  | hang(Side?)
  | blow(Weather)
  | launch
  | fit(Baffles)
  | fit_ghost(Baffles)
  | toggle_ghost

// These are the ones that a flight with no ghost can be given.
pub type Deed = Act where it is not (:fit_ghost(_) | :toggle_ghost)

pub fn Act.turn(self) -> Turn {
  match self {
    :poke(height, x, y) => :both(:pester(:poke(xy(0.0, F64(height)), xy(F64(x), F64(y)))))
    :pull(height, x, y) => :both(:pester(:pull(xy(0.0, F64(height)), xy(F64(x), F64(y)))))
    :let_go => :both(:pester(:let_go))
    :hang(leg) => :both(:pester(:hang(leg)))
    :blow(weather) => :both(:set_weather(weather))
    :launch => :both(:launch)
    :fit(baffles) => :both(:fit_baffles(baffles))
    :fit_ghost(baffles) => :fit_ghost(baffles)
    :toggle_ghost => :toggle_ghost
  }
}

// A flight, with its figures and all the events and the stunts that it has had.
pub data Story {
  flight: Flight,
  logbook: Logbook = Logbook {},
  events: List<Event> = [],
  stunts: List<Stunt> = [],
}

pub fn Story.fly(edit self, steps: Int) {
  for _ in 0..steps {
    before = @flight.plan.phase
    @flight.step()
    event = event_of(before, @flight)
    @logbook.record(@flight, event)
    if event is some(news) { @events.push(news) }
    for stunt in Stunt.all {
      if stunt.is_done(@flight, @logbook, event) and not @stunts.has(stunt) { @stunts.push(stunt) }
    }
  }
}
