// What the page tests share.
import test_tabs { BrowserTab, css, open_tab }

pub fn open_pond(tadpole: Str, frog: Str, order: Str = "") -> BrowserTab {
  open_tab("/?tadpole={tadpole}&frog={frog}&order={order}".replace(" ", "+"))
}

// One bar, with one change of each kind. Its stages are "C4 D4 E5", "C4 D4", "C4 E4" and "C4 E4
// G3". The G3 has to wait for the E5 to go.
pub fn open_small_pond() -> BrowserTab {
  open_pond("C4:2 D4:2 E5:4", "C4:2 E4:1 -:3 G3:2", order: "0 1 2")
}

pub fn pool_notes(tab: BrowserTab) -> Text {
  (tab.attribute(css(".pool"), "aria-label") else "").replace("The pool, with ", "")
}

pub fn caption(tab: BrowserTab) -> Text { tab.texts(css(".caption h2")).join("") }

pub fn outlook(tab: BrowserTab) -> Text { tab.texts(css(".outlook")).join("") }
