// The ways in which the player can lay hands on the booster.
import ./booster { Side }
import ./flight { Flight }
import ./vector { Vector, xy }
import ./world { reach }

// A `point` is in the booster's coordinates, and the other vectors are in the world's.
pub type Mischief =
  | poke(point: Vector, finger: Vector)
  | pull(point: Vector, hand: Vector)
  | let_go
  | hang(leg: Side?)

pub fn Mischief.inflict_on(self, edit flight: Flight) {
  match self {
    :poke(point, finger) => flight.poke(point, finger)
    :pull(point, hand) => flight.pull(point, hand)
    :let_go => flight.let_go()
    :hang(leg) => flight.hang_weight(leg)
  }
}

pub type Kind = poke | drag | weight

// It's none for a deed that only ends some mischief.
pub fn Mischief.kind(self) -> Kind? {
  match self {
    :poke(_, _) => :poke
    :pull(_, _) => :drag
    :hang(some(_)) => :weight
    :hang(none) | :let_go => none
  }
}

// The speed of an ordinary poke. At the middle it has the whole booster to move, and one as fast
// as a poke on the nose would bat it away.
pub fn poke_speed(point: Vector) -> F64 { 3.0 + 4.0 * min(1.0, point.y.abs() / booster.nose.y) }

// These two are for the buttons and the keys. Each is always the same, so tanks can be compared.

pub fn nose_poke(toward: Side) -> Mischief {
  :poke(booster.nose, xy(toward.sign * poke_speed(booster.nose), 0.0))
}

pub fn tug(toward: Side, from: Vector) -> Mischief {
  :pull(xy(0.0, 0.5), (from + xy(4.0 * toward.sign, 0.5)).limited_to(reach))
}

expect tug(:left, xy(0.0, 7.0)) == :pull(xy(0.0, 0.5), xy(-4.0, 7.5))
expect tug(:right, xy(30.0, -0.5)) == :pull(xy(0.0, 0.5), xy(17.0, 0.0))
