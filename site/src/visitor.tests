// Steps that the page's tests share.
import test_tabs { BrowserTab, becomes_true, css, open_tab }

// Ten frames a second is the fewest at which the toy keeps up with the clock.
pub fn open_toy() -> BrowserTab {
  tab = open_tab("/")
  tab.set_frame_rate(10)
  tab
}

pub fn headline(tab: BrowserTab) -> Text { tab.texts(css("#headline")).join("") }

pub fn reading(tab: BrowserTab, gauge: Str) -> Text { tab.texts(css("#{gauge} .reading")).join("") }

pub fn comes_to(tab: BrowserTab, wanted: Str, within: Duration = 45s) -> Bool {
  becomes_true(within, () => headline(tab) == wanted)
}
