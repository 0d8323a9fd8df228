// What the page tests share.
import json
import test_tabs { BrowserTab, css, open_tab }
import ./rules/notation { pitch_name }
import ./rules/recipe { Recipe }
import ./sound/speaker { Speaker, Tone }

pub fn open_pond(tadpole: Str, frog: Str, order: Str = "") -> BrowserTab {
  open_tab("/?tadpole={tadpole}&frog={frog}&order={order}".replace(" ", "+").replace("#", "%23"))
}

// One bar, with one change of each kind. Its stages are "C4 D4 E5", "C4 D4", "C4 E4" and "C4 E4
// G3". The G3 has to wait for the E5 to go.
pub fn open_small_pond() -> BrowserTab {
  open_pond("C4:2 D4:2 E5:4", "C4:2 E4:1 -:3 G3:2", order: "0 1 2")
}

pub fn pool_notes(tab: BrowserTab) -> Text {
  (tab.attribute(css(".pool"), "aria-label") else "").replace("The pool, with ", "")
}

pub fn caption(tab: BrowserTab) -> Text { tab.texts(css(".caption h2")).join("") }

pub fn outlook(tab: BrowserTab) -> Text { tab.texts(css(".outlook")).join("") }

pub fn listed(tab: BrowserTab) -> List<Text> { tab.texts(css("li .what span")) }

pub fn places(tab: BrowserTab) -> List<Text> { tab.texts(css("li .what small")) }

// Each change with its place, as in "Remove E5 at bar 1, beat 3".
pub fn rows(tab: BrowserTab) -> List<Text> {
  var found = listed(tab)
  for at, place in places(tab) { found[at].add(" at {place}") }

  found
}

pub fn shows_current_stage(tab: BrowserTab) -> Bool {
  tab.bounding_box(css("[aria-current=step]")).overlaps(tab.bounding_box(css(".stages")))
}

// The toasts that are showing, newest first.
pub fn messages(tab: BrowserTab) -> List<Text> { tab.texts(css("[aria-live] .toast span")) }

pub fn handle(row: Int) -> Text {
  css(".stages li:nth-child({row}) button:not(.stage, .leave-out)")
}

// It makes no sound, but the test's record of its calls shows what would have been heard.
pub data SilentSpeaker {}

pub SilentSpeaker is Speaker {
  fn wake(self) {}
  fn sing(self, _tone: Tone, _time: F64) { expect_awake() }
  fn move_end(self, _time: F64) { expect_awake() }
  fn pulse(self, _is_strong: Bool, _time: F64) { expect_awake() }
  fn hush(self) {}
}

// The real speaker drops whatever it's sent before it has been woken.
fn expect_awake() { expect not Speaker.wake.calls.is_empty() }

pub fn tones() -> List<Tone> { Speaker.sing.calls.map(call => call.args.tone) }

pub fn heard() -> Text {
  tones().map(tone => pitch_name(tone.pitch, :sharps)).join(" ")
}

// At this tempo a bar takes two seconds.
pub fn play_slowly(tab: BrowserTab) {
  tab.set_frame_rate(4)
  tab.type("Tempo", "120")
  tab.click("Play")
}

pub fn keep_stage(tab: BrowserTab, stage: Int) {
  tab.type("Stage", "{stage}")
  tab.click("Keep as the new tadpole")
}

pub fn bring_back(tab: BrowserTab, place: Int) {
  tab.click("Earlier tunes {place}")
  tab.click("Bring them back")
}

pub fn choose_song(tab: BrowserTab, role: Str, title: Str) {
  tab.click("Song for the {role}")
  tab.click(test_tabs.role(:option, title))
}

pub fn grid_named(label: Str) -> Text { css(".grid[aria-label='{label}']") }

// Clears the "tadpole" or the "frog", tabs to its grid, and types the letters.
pub fn write_afresh(tab: BrowserTab, role: Str, letters: Str) {
  tab.click("Clear the {role} tune")
  tab.press("tab")
  for letter in letters.chars { tab.press("{letter}") }
}

// Which of Off, Sharps and Flats is chosen.
pub fn black_keys(tab: BrowserTab) -> Text {
  tab.texts(css(".black-keys [aria-pressed=true]")).join(" ")
}

// The pitches that a grid should have, from the top.
pub table grid_pitches(choice: Str) -> Str {
  "Sharps" => "E5 D♯5 D5 C♯5 C5 B4 A♯4 A4 G♯4 G4 F♯4 F4 E4 D♯4 D4 C♯4 C4 B3 A♯3 A3 G♯3 G3"
  "Flats"  => "E5 E♭5 D5 D♭5 C5 B4 B♭4 A4 A♭4 G4 G♭4 F4 E4 E♭4 D4 D♭4 C4 B3 B♭3 A3 A♭3 G3"
  else     => "E5 D5 C5 B4 A4 G4 F4 E4 D4 C4 B3 A3 G3"
}

// Points at the left part of a cell in the grid with this label. The step may have a fraction.
pub fn point_at_cell(tab: BrowserTab, grid: Str, step: F64, pitch: Str) {
  pitches = grid_pitches(black_keys(tab)).words().list()
  row = pitches.find(pitch) else panic("that isn't a pitch")
  tab.point_at(grid_named(grid), 27.0 + step * 15.0, 9.0 + F64(row) * 19.0)
}

pub fn click_cell(tab: BrowserTab, grid: Str, step: F64, pitch: Str) {
  point_at_cell(tab, grid, step, pitch)
  tab.pointer_down()
  tab.pointer_up()
}

// The link holds both tunes and their order.
pub fn link_of(tab: BrowserTab) -> Text {
  tab.click("Copy link")
  tab.copied() else panic("nothing was copied")
}

// Opens the tab's link in another browser, which has nothing saved.
pub fn share_with_friend(tab: BrowserTab) -> BrowserTab {
  open_tab("/?{link_of(tab).cut('?').1 else ""}", browser: "friend")
}

// Both tunes in full, as the page's link gives them, with an arrow between.
pub fn tunes(tab: BrowserTab) -> Text {
  parts = link_of(tab).replace("+", " ").replace("%23", "#").replace("&", "=")
  values = parts.split('=').list()
  "{values[1]} > {values[3]}"
}

// These two read what a reload would find.
pub fn saved_pond(tab: BrowserTab) -> Recipe? {
  json.decode<Recipe>(try tab.stored(:local, "pond"))
}

pub fn saved_earlier(tab: BrowserTab) -> List<Recipe> {
  json.decode<List<Recipe>>(tab.stored(:local, "earlier") else "[]")
}
