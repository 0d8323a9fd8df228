// Page tests of how the list scrolls to follow the stage.
import test_tabs { BrowserTab, css, open_tab, wait }
import ./sound/speaker { Speaker }
import ./helpers {
  SilentSpeaker, caption, choose_song, handle, open_pond, play_slowly, rows, shows_current_stage,
}

with test_tabs, Speaker = SilentSpeaker {}

test "the longest list scrolls to the current stage" {
  tab = open_pond("G3:1 ".repeat(32), "E5:1 ".repeat(32))
  tab.type("Stage", "64")
  expect shows_current_stage(tab)
}

test "beside the taller grids, the list still keeps the current stage in the window" {
  tab = open_pond("G#3:1 ".repeat(12), "D#5:1 ".repeat(12))
  tab.resize(1280, 720)
  tab.type("Stage", "24")
  row = tab.bounding_box(css("[aria-current=step]"))
  expect 0.0 <= row.y and row.y + row.height <= 720.0
}

fn scroll_to_end(tab: BrowserTab) {
  tab.scroll_by(css(".stages"), 0.0, 9000.0)
  wait(500ms)
  expect not shows_current_stage(tab)
}

// There are 23 changes, and a lap takes 5⅓ seconds.
fn play_to_korobeiniki() -> BrowserTab {
  tab = open_tab("/")
  tab.set_frame_rate(4)
  choose_song(tab, "frog", "Korobeiniki")
  tab.click("Play")
  scroll_to_end(tab)
  tab
}

test "a row that's dragged as a lap begins lands where it was held" {
  set_time_limit(120s)
  tab = play_to_korobeiniki()
  before = rows(tab)
  expect before[22].starts_with("Add E5 for 1 beat")
  place = tab.bounding_box(handle(21)).y - tab.bounding_box(css(".stages")).y
  tab.hover(handle(23))
  tab.pointer_down()
  tab.point_at(css(".stages"), 15.0, place + 10.0)
  wait(5s)
  expect caption(tab).ends_with("stage 1 of 23")
  tab.pointer_up()
  expect rows(tab) == before[..20] + before[22..] + before[20..22]

  tab.hover("Linger")
  wait(5400ms)
  expect caption(tab).ends_with("stage 2 of 23") and shows_current_stage(tab)
}

test "a click just after a lap begins leaves out the change that the mouse was resting on" {
  set_time_limit(120s)
  tab = play_to_korobeiniki()
  before = rows(tab)
  expect before[19] == "Add D5 for ½ beat at bar 2, beat 4"
  tab.hover("Leave out change 20")
  wait(5s)
  expect caption(tab).ends_with("stage 1 of 23")
  tab.pointer_down()
  tab.pointer_up()
  expect rows(tab) == before[..19] + before[20..] and tab.count(css(".toast")) == 0
}

// There are 32 changes, and a lap takes four seconds.
fn play_long_list() -> BrowserTab {
  tab = open_pond("G3:1 ".repeat(16), "E5:1 ".repeat(16))
  play_slowly(tab)
  scroll_to_end(tab)
  tab.hover("Linger")
  tab
}

type Hold =
  | mouse_resting
  | mouse_resting_after_tap
  | mouse_dragged_off_list
  | handle_clicked
  | handle_tapped
  | finger_on_handle
  | finger_on_row
  | finger_on_cross
  | keys

fn take_hold(tab: BrowserTab, hold: Hold) {
  match hold {
    :mouse_resting => tab.hover(handle(28))
    :mouse_resting_after_tap => {
      tab.hover(handle(28))
      for _ in 0..2 { tab.tap(handle(27)) }
    }
    :mouse_dragged_off_list => {
      tab.hover(handle(28))
      tab.pointer_down()
      tab.point_at(css(".stages"), -200.0, 300.0)
    }
    :handle_clicked => {
      tab.click(handle(28))
      tab.hover("Linger")
    }
    :handle_tapped => tab.tap(handle(28))
    :finger_on_handle => tab.finger_down(handle(28), 10.0, 10.0)
    :finger_on_row => tab.finger_down(css("li:nth-child(28) .stage"), 10.0, 10.0)
    :finger_on_cross => tab.finger_down("Leave out change 28", 10.0, 10.0)
    :keys => tab.press_in(handle(28), "space")
  }
}

fn let_go(tab: BrowserTab, hold: Hold) {
  match hold {
    :mouse_resting | :mouse_resting_after_tap => tab.hover("Linger")
    :mouse_dragged_off_list => tab.pointer_up()
    :handle_clicked | :keys => tab.press("escape")
    :handle_tapped => tab.tap(handle(28))
    :finger_on_handle | :finger_on_row | :finger_on_cross => tab.cancel_touch()
  }
}

// A lingering lap brings no new stage, so the list has to remember that it's behind.
test "however the list is held, it stays still, and follows again by the next lap" {
  set_time_limit(120s)
  (hold, lingers) = (each(Hold.all), each(false, true))
  tab = play_long_list()
  take_hold(tab, hold)
  top = tab.bounding_box(css(".first-stage"))
  wait(4s)
  expect caption(tab).ends_with("stage 1 of 32") and tab.bounding_box(css(".first-stage")) == top

  let_go(tab, hold)
  if lingers { tab.press("l") }
  wait(4s)
  expect caption(tab).ends_with("stage {if lingers { 1 } else { 2 }} of 32")
  expect shows_current_stage(tab)
}

test "the longest list doesn't scroll away from a change that's left out" {
  set_time_limit(120s)
  tab = open_pond("G3:1 ".repeat(32), "E5:1 ".repeat(32))
  tab.resize(1280, 720)
  tab.type("Stage", "64")
  tab.scroll_by(css(".stages"), 0.0, -9000.0)
  wait(1s)
  top = tab.bounding_box(css(".first-stage"))

  // The mouse holds the list still by being over it, and the keys don't.
  if each(false, true) {
    tab.click("Leave out change 1")
  } else {
    tab.hover("Linger")
    tab.press_in("Leave out change 1", "enter")
  }

  expect caption(tab) == "Frog stage 62 of 62" and tab.bounding_box(css(".first-stage")) == top
  tab.click("Previous stage")
  expect shows_current_stage(tab)
}

test "a list that's behind still catches up after a change is left out" {
  set_time_limit(120s)
  tab = play_long_list()
  tab.hover("Leave out change 28")
  wait(4s)
  tab.press("l")
  tab.click("Leave out change 28")
  tab.hover("Linger")
  expect not shows_current_stage(tab)
  wait(4s)
  expect caption(tab).contains("stage 1 of") and shows_current_stage(tab)
}

test "a lingering lap leaves the list where it was scrolled by hand" {
  set_time_limit(120s)
  tab = play_long_list()
  tab.click("Linger")
  wait(8s)
  expect not shows_current_stage(tab)
}

test "a row that's dragged to the list's edge still scrolls it" {
  set_time_limit(120s)
  tab = play_long_list()
  tab.set_frame_rate(20)
  tab.hover(handle(28))
  tab.pointer_down()
  top = tab.bounding_box(css(".first-stage"))
  tab.point_at(css(".stages"), 15.0, 5.0)
  wait(1s)
  expect tab.bounding_box(css(".first-stage")).y > top.y + 100.0
}
