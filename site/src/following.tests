// Page tests of how the list scrolls to follow the stage.
import test_tabs { BrowserTab, css, open_tab, wait }
import ./sound/speaker { Speaker }
import ./visits { SilentSpeaker, caption, choose_song, handle, rows }

with test_tabs, Speaker = SilentSpeaker {}

fn shows_current_stage(tab: BrowserTab) -> Bool {
  tab.bounding_box(css("[aria-current=step]")).overlaps(tab.bounding_box(css(".stages")))
}

fn scroll_to_end(tab: BrowserTab) {
  tab.scroll_by(css(".stages"), 0.0, 9000.0)
  wait(500ms)
  expect not shows_current_stage(tab)
}

// There are 23 changes, and a lap takes 5⅓ seconds.
fn play_to_korobeiniki() -> BrowserTab {
  tab = open_tab("/")
  tab.set_frame_rate(4)
  choose_song(tab, "frog", "Korobeiniki")
  tab.click("Play")
  scroll_to_end(tab)
  tab
}

test "a row that's dragged as a lap begins lands where it was held" {
  set_time_limit(120s)
  tab = play_to_korobeiniki()
  before = rows(tab)
  expect before[22].starts_with("Add E5 for 1 beat")
  place = tab.bounding_box(handle(21)).y - tab.bounding_box(css(".stages")).y
  tab.hover(handle(23))
  tab.pointer_down()
  tab.point_at(css(".stages"), 15.0, place + 10.0)
  wait(5s)
  expect caption(tab).ends_with("stage 1 of 23")
  tab.pointer_up()
  expect rows(tab) == before[..20] + before[22..] + before[20..22]

  tab.hover("Linger")
  wait(5400ms)
  expect caption(tab).ends_with("stage 2 of 23") and shows_current_stage(tab)
}

test "a click just after a lap begins leaves out the change that the mouse was resting on" {
  set_time_limit(120s)
  tab = play_to_korobeiniki()
  before = rows(tab)
  expect before[19] == "Add D5 for ½ beat at bar 2, beat 4"
  tab.hover("Leave out change 20")
  wait(5s)
  expect caption(tab).ends_with("stage 1 of 23")
  tab.pointer_down()
  tab.pointer_up()
  expect rows(tab) == before[..19] + before[20..] and tab.count(css(".toast")) == 0
}
