import test_tabs { css, wait }
import ../visitor { earned, open_landed_toy, open_steady_toy, open_toy }

with test_tabs

test "stunts are ticked off, announced once, and kept after a reload" {
  tab = open_landed_toy()
  expect earned(tab) == ["Dignified"]
  expect tab.count(css(".toast")) == 1 and tab.has_text(css(".toast"), "Stunt done: Dignified")
  tab.click("Poke left")
  wait(500ms)
  tab.reload()
  expect earned(tab) == ["Hot foot", "Dignified"]
  expect tab.texts(css("#stunt-count")) == ["2 of 8"]
}

test "a saved name that isn't a stunt's, or is there twice, isn't counted" {
  tab = open_toy()
  expect tab.texts(css("#stunt-count")) == ["0 of 8"]
  tab.store(:local, "stunts", `{"names": ["lopsided", "moon_shot", "lopsided"]}`)
  tab.reload()
  expect tab.texts(css("#stunt-count")) == ["1 of 8"]
}

test "a stunt still counts when the browser's storage is full" {
  tab = open_steady_toy()
  tab.set_storage_full(true)
  tab.click("Poke right")
  wait(200ms)
  expect earned(tab) == ["Go around"]
}
