import test_tabs { wait }
import ./vector { xy }
import ./visitor { open_toy, press_keys, reading, steps_taken }

with test_tabs

test "the page flies just as a flight does that's given the same deeds and nothing else" {
  set_time_limit(120s)
  var twin = Flight(0, :rolling), steps = 0
  twin.poke(xy(0.0, 3.7), xy(7.0, 0.0))
  tab = open_toy()
  ghost_keys: List<Text> = each([], ["g", "shift+g"])
  for (button, move) in [
    ("2 baffles", Move.fit_baffles(2)),
    ("Left", :pester(:hang(:left))),
    ("Rough", :set_weather(:rough)),
    ("Poke left", :pester(:poke(xy(0.0, 3.7), xy(-7.0, 0.0)))),
    ("None", :pester(:hang(none))),
  ] {
    // The ghost comes and goes and changes its tank, and the twin hears nothing of that.
    press_keys(tab, ghost_keys)
    tab.click(button)
    move.make(edit twin)
    wait(1s)
    for _ in steps..steps_taken(tab) { twin.step() }
    steps = steps_taken(tab)

    expect reading(tab, "sway") == "{twin.world.sway().to_fixed(2)} m/s"
    expect reading(tab, "swivel").starts_with("{twin.engine.swivel.abs().to_fixed(0)}°")
    expect reading(tab, "thrust") == "{twin.engine.throttle.to_fixed(0)}%"
  }

  expect 588 <= steps <= 600
}
