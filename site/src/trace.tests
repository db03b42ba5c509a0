import ./mischief

fn traced(steps: Int) -> Trace {
  var race = Race(Flight(0, :glassy)), trace = Trace()
  race.play(:both(:pester(mischief.nose_poke(:right))))
  for _ in 0..steps {
    race.play(:both(:step))
    trace.record(race)
  }

  trace
}

test "the newest sample is at the right edge, and left is down" {
  // The nozzle swings 2.5 degrees a step, so it's at 15 after six steps and at its stop after
  // eight.
  expect traced(12).line(sample => sample.swivel) == "119,15.0 120,20.0"
  expect traced(5).line(sample => sample.swivel) == ""
}

test "only the last six seconds are kept" {
  expect traced(726).samples[..119] == traced(720).samples[1..]
  expect traced(726).samples.size == 120
}

test "the fuel is thrown to the left too, but gets there later than the nozzle" {
  samples = traced(120).samples
  nozzle_time = samples.find_where(sample => sample.swivel < -0.7) else panic("no swivel")
  fuel_time = samples.find_where(sample => sample.slosh < -0.7) else panic("no slosh")
  expect fuel_time >= nozzle_time + 3
}
