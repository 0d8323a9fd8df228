// What the page tests share.
import test_tabs { BrowserTab, css, open_tab }
import ./rules/notation { pitch_name }
import ./sound/speaker { Speaker, Tone }

pub fn open_pond(tadpole: Str, frog: Str, order: Str = "") -> BrowserTab {
  open_tab("/?tadpole={tadpole}&frog={frog}&order={order}".replace(" ", "+"))
}

// One bar, with one change of each kind. Its stages are "C4 D4 E5", "C4 D4", "C4 E4" and "C4 E4
// G3". The G3 has to wait for the E5 to go.
pub fn open_small_pond() -> BrowserTab {
  open_pond("C4:2 D4:2 E5:4", "C4:2 E4:1 -:3 G3:2", order: "0 1 2")
}

pub fn pool_notes(tab: BrowserTab) -> Text {
  (tab.attribute(css(".pool"), "aria-label") else "").replace("The pool, with ", "")
}

pub fn caption(tab: BrowserTab) -> Text { tab.texts(css(".caption h2")).join("") }

pub fn outlook(tab: BrowserTab) -> Text { tab.texts(css(".outlook")).join("") }

// It makes no sound, but the test's record of its calls shows what would have been heard.
pub data SilentSpeaker {}

pub SilentSpeaker is Speaker {
  fn wake(self) {}
  fn sing(self, _tone: Tone, _time: F64) {}
  fn pulse(self, _is_strong: Bool, _time: F64) {}
  fn hush(self) {}
}

pub fn tones() -> List<Tone> { Speaker.sing.calls.map(call => call.args.tone) }

pub fn heard() -> Text { tones().map(tone => pitch_name(tone.pitch)).join(" ") }

// At this tempo a bar takes two seconds.
pub fn play_slowly(tab: BrowserTab) {
  tab.type("Tempo", "120")
  tab.click("Play")
}
