import test_tabs
import ./visitor { open_toy }

with test_tabs

test "random clicks and keys break nothing" {
  set_time_limit(120s)
  open_toy().run_random_steps(40)
}
