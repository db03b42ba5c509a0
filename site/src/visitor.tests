// Steps that the page's tests share.
import test_tabs { BrowserTab, becomes_true, css, open_tab }

// Ten frames a second is the fewest at which the toy keeps up with the clock.
pub fn open_toy() -> BrowserTab {
  tab = open_tab("/")
  tab.set_frame_rate(10)
  tab
}

pub fn headline(tab: BrowserTab) -> Text { tab.texts(css("#headline")).join("") }

pub fn reading(tab: BrowserTab, gauge: Str) -> Text { tab.texts(css("#{gauge} .reading")).join("") }

pub fn comes_to(tab: BrowserTab, wanted: Str, within: Duration = 45s) -> Bool {
  becomes_true(within, () => headline(tab) == wanted)
}

// A toy with a calm tank, which has landed.
pub fn open_landed_toy() -> BrowserTab {
  tab = open_toy()
  tab.click("3 baffles")
  expect comes_to(tab, "Landed")
  tab
}

pub fn chosen(tab: BrowserTab) -> List<Text> { tab.texts(css(".dock [aria-pressed=true]")) }

pub fn calm_steps(tab: BrowserTab) -> Int {
  reading(tab, "calm").cut(' ').0.to_int() else panic("the gauge doesn't begin with a count")
}
