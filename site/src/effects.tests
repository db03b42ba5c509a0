test "a lit engine smokes, and the smoke clears after it has shut down" {
  var flight = Flight(3, :rolling), effects = Effects()
  while flight.engine.is_lit {
    flight.step()
    effects.step(flight)
    expect effects.specks.size < 100 and effects.specks.all(speck => speck.stuff == :smoke)
  }

  expect effects.specks.size > 10
  effects.confetti(Vector {})
  effects.sparks(Vector {})
  for _ in 0..300 { effects.step(flight) }
  expect effects.specks.is_empty()
}
