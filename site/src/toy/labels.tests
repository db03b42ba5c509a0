// Which labels show. legibility.tests sees that they can be read.
import test_tabs { BrowserTab, wait }
import ../canvas { cream, pill_of, pixel_of }
import ../visitor { open_paused_toy }

with test_tabs

const all_labels: List<Text> = ["Poke my nose", "Drag me", "Hang a weight"]

fn labels_shown(tab: BrowserTab) -> List<Text> {
  wait(100ms)
  beside_booster = (pixel_of(tab, 0.0, 11.0).1, pixel_of(tab, 0.0, 4.0).1)
  all_labels.filter(text => pill_of(tab, text, cream, rows: beside_booster) is not none)
}

test "each label goes once it's been tried, and all come back after a reload" {
  set_time_limit(120s)
  tab = open_paused_toy()
  tab.press("left")
  expect labels_shown(tab) == ["Drag me", "Hang a weight"]
  tab.press("w")
  expect labels_shown(tab) == ["Drag me"]
  tab.press("shift+right")
  expect labels_shown(tab).is_empty()
  tab.reload()
  expect labels_shown(tab) == all_labels
}
