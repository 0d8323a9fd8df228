// Page tests of the list of changes.
import test_tabs { BrowserTab, css, open_tab, wait }
import ./rules/notation { pitch_name }
import ./sound/speaker { Speaker }
import ./helpers {
  SilentSpeaker, bring_back, caption, handle, heard, listed, messages, open_pond, open_small_pond,
  places, play_slowly, pool_notes, rows, tones,
}

with test_tabs, Speaker = SilentSpeaker {}

fn verbs(tab: BrowserTab) -> Text { listed(tab).map(text => "{text.cut(' ').0}").join(" ") }

fn move_by_keys(tab: BrowserTab, row: Int, keys: [Str]) {
  tab.press_in(handle(row), "space")
  for key in keys { tab.press(key) }

  tab.press("space")
}

test "the list names every change, and each row leads to its stage" {
  tab = open_small_pond()
  expect tab.texts(css(".changes h2")) == ["3 changes"]
  expect listed(tab) == ["Remove E5", "Shift D4 up to E4, ½ beat shorter", "Add G3 for 1 beat"]
  expect places(tab) == ["bar 1, beat 3", "bar 1, beat 2", "bar 1, beat 4"]
  tab.click(css("li:nth-child(2) .stage"))
  expect pool_notes(tab) == "C4 E4" and tab.texts(css("[aria-current=step] .count")) == ["2"]
  expect tab.texts(css(".reached .count")) == ["0", "1", "2"]
  expect ["all", "gone", "come"].map(
    part => tab.attribute(css("[aria-current=step] .{part}"), "d") else ""
  ) == ["M 0 9 h 1.75 M 2 7 h 0.75", "M 2 8 h 1.75", "M 2 7 h 0.75"]
}

test "a change that's dragged to a new place is heard there" {
  tab = open_small_pond()
  tab.drag(handle(2), handle(1))
  expect verbs(tab) == "Shift Remove Add" and tab.count(css(".toast")) == 0
  play_slowly(tab)
  wait(9s)
  expect heard() == "C4 D4 E5 " + "C4 E4 E5 " + "C4 E4 " + "C4 E4 G3"
}

test "a change can't get ahead of the one that makes room for it" {
  tab = open_small_pond()
  move_by_keys(tab, 3, ["up", "up"])
  expect verbs(tab) == "Remove Add Shift" and tab.has_text(css(".toast"), "any sooner")
}

test "a change that's moved later takes along the one that needs its room" {
  tab = open_small_pond()
  move_by_keys(tab, 1, ["down", "down"])
  expect verbs(tab) == "Shift Remove Add" and tab.has_text(css(".toast"), "any later")
}

type Hand = mouse | finger | taps | keys

fn drop_row(tab: BrowserTab, hand: Hand, from: Int, to: Int) {
  (frame, place) = (tab.bounding_box(css(".stages")), tab.bounding_box(handle(to)))
  y = place.y - frame.y + place.height * (if to < from { 0.25 } else { 0.75 })
  match hand {
    :mouse => {
      tab.hover(handle(from))
      tab.pointer_down()
      tab.point_at(css(".stages"), 15.0, y)
      tab.pointer_up()
    }
    :finger => {
      tab.finger_down(handle(from), 15.0, 15.0)
      tab.finger_move(css(".stages"), 15.0, y)
      tab.finger_up()
    }
    :taps => for name in [from, to].map(row => tab.name_of(handle(row))) { tab.tap(name) }
    :keys =>
      move_by_keys(tab, from, List.filled((to - from).abs(), if to < from { "up" } else { "down" }))
  }

  wait(500ms)
}

// The window is tall enough to show every row.
fn open_whole_list() -> BrowserTab {
  tab = open_tab("/")
  tab.resize(1600, 1100)
  tab.set_frame_rate(10)
  tab
}

// The changes by the numbers that they had at first.
fn numbers(tab: BrowserTab, first_rows: [Text]) -> Text {
  rows(tab).map(row => "{(first_rows.find(row) else panic("that's a new change")) + 1}").join(" ")
}

fn list_news(tab: BrowserTab) -> Text { tab.texts(css(".stages [aria-live]")).join("") }

test "a row lands where it's dropped, even if it has to push another along" {
  set_time_limit(120s)
  hand = each(Hand.all)
  tab = open_whole_list()
  first_rows = rows(tab)
  for (from, to, order, roughness) in [
    (9, 8, "1 2 3 4 5 6 8 9 7 10 11 12", 199),
    (8, 9, "1 2 3 4 5 6 7 10 8 9 11 12", 225),
    (9, 2, "8 9 1 2 3 4 5 6 7 10 11 12", 281),
  ] {
    drop_row(tab, hand, from, to)
    expect numbers(tab, first_rows) == order and tab.is_visible("Roughness {roughness}")
    expect messages(tab).is_empty() and list_news(tab).ends_with(" {to} of 12 in Changes.")
    tab.click("Undo")
  }
}

// A screen reader hears the list's news at once, and a toast after that.
test "a row that can't go where it's dropped lands as near as it can, and the page says where" {
  set_time_limit(120s)
  hand = each(Hand.all)
  tab = open_whole_list()
  first_rows = rows(tab)
  for (from, to, order, reason, place) in [
    (9, 1, "8 9 1 2 3 4 5 6 7 10 11 12", "can't come any sooner", 2),
    (8, 12, "1 2 3 4 5 6 7 10 11 12 8 9", "can't come any later", 11),
  ] {
    drop_row(tab, hand, from, to)
    expect numbers(tab, first_rows) == order and messages(tab).size == 1
    expect messages(tab)[0].contains(reason) and messages(tab)[0].ends_with(" {place} of 12.")
    tab.click("Dismiss")
    tab.click("Undo")
  }
}

// The first and last stages come to 146 and 47. Between them, "C4 D4" is 18, "C4 E4" is 33, "C4 E4
// E5" is 135 and "C4 D4 G3" is 30.
test "the buttons put the changes in order, and the roughness follows" {
  tab = open_small_pond()
  tab.click("Next stage")
  expect tab.is_visible("Roughness 244")
  tab.click("Start to end")
  expect verbs(tab) == "Shift Remove Add" and tab.is_visible("Roughness 361")
  expect caption(tab).ends_with("stage 1 of 3") and pool_notes(tab) == "C4 E4 E5"
  tab.click("Smooth")
  expect verbs(tab) == "Remove Add Shift" and tab.is_visible("Roughness 241")
}

test "new tunes get the smooth order" {
  tab = open_pond("C4:2 E4:1 -:3 G3:2", "C4:2 D4:2 E5:4")
  tab.click("Swap")
  expect verbs(tab) == "Remove Add Shift" and tab.is_visible("Roughness 241")
}

test "a shuffle keeps the same changes" {
  tab = open_tab("/")
  before = listed(tab)
  tab.click("Shuffle")
  expect listed(tab) != before and listed(tab).sorted() == before.sorted()
}

test "with no changes there's nothing to put in order" {
  tab = open_pond("C4:1", "C4:1")
  expect tab.is_visible("Once the tunes differ, their changes are listed here.")
  expect tab.is_disabled("Shuffle")
}

// Four C4s become four G4s, from beat 4 back to beat 1. A beat takes a second.
fn play_backward_order(stage: Int) -> BrowserTab {
  tab = open_pond("C4:2 ".repeat(4), "G4:2 ".repeat(4), order: "0 1 2 3")
  expect places(tab) == [4, 3, 2, 1].map(beat => "bar 1, beat {beat}")
  tab.set_frame_rate(4)
  tab.type("Stage", "{stage}")
  tab.type("Tempo", "60")
  tab.click("Play")
  tab
}

test "a reordering that changes the tune starts its lap again" {
  tab = play_backward_order(2)
  wait(1200ms)
  tab.click("Start to end")
  wait(3900ms)
  expect heard() == "C4 C4 " + "G4 G4 C4 C4" and caption(tab).ends_with("stage 2 of 4")
  wait(4s)
  expect heard() == "C4 C4 " + "G4 G4 C4 C4 " + "G4 G4 G4 C4"
  expect caption(tab).ends_with("stage 3 of 4")
}

test "a reordering that leaves the tune as it was keeps the beat" {
  tab = play_backward_order(0)
  wait(1200ms)
  tab.click("Start to end")
  wait(6700ms)
  expect heard() == "C4 C4 C4 C4 " + "G4 C4 C4 C4" and caption(tab).ends_with("stage 1 of 4")
}

type Reordering = button | drag | undo | redo | bring_back | other_tab

const forward_order =
  `{"tadpole": "C4:2 C4:2 C4:2 C4:2", "frog": "G4:2 G4:2 G4:2 G4:2", "order": "3 2 1 0"}`

// Undo and Redo are of a reordering that was made at stage 1.
fn prepare(tab: BrowserTab, way: Reordering) {
  tab.type("Stage", "1")
  match way {
    :undo => tab.click("Start to end")
    :redo => for button in ["Start to end", "Undo"] { tab.click(button) }
    :bring_back => tab.store(:local, "earlier", "[{forward_order}]")
    // Another tab isn't followed until a link's tunes have been changed.
    :other_tab => for button in ["Start to end", "Undo"] { tab.click(button) }
    else => {}
  }
}

fn reorder(tab: BrowserTab, way: Reordering) {
  match way {
    :button => tab.click("Start to end")
    :drag => move_by_keys(tab, 2, ["down"])
    :undo => tab.click("Undo")
    :redo => tab.click("Redo")
    :bring_back => bring_back(tab, 1)
    :other_tab => tab.store(:local, "pond", forward_order)
  }
}

test "however the order changes, the lap starts again just when its tune does, unless it's lingering" {
  way = each(Reordering.all)
  (stage, is_paused, is_lingering) = each(
    (2, false, false),
    (2, true, false),
    (2, false, true),
    (2, true, true),
    (0, false, false),
    (0, true, false),
  )
  tab = play_backward_order(0)
  tab.click("Pause")
  prepare(tab, way)
  tab.type("Stage", "{stage}")
  if is_lingering { tab.click("Linger") }
  tab.click("Play")
  wait(1200ms)
  if is_paused { tab.click("Pause") }

  (old_tune, old_order, sung) = (pool_notes(tab), rows(tab), tones().size)
  reorder(tab, way)
  expect rows(tab) != old_order
  expect (pool_notes(tab) == old_tune) == (stage == 0)

  // Tunes that come from the shelf or another tab open at the tadpole.
  new_stage = if way is :bring_back | :other_tab { 0 } else { stage }
  expect caption(tab).ends_with("stage {new_stage} of 4")

  // A pause goes on from the second note, and a beat that's kept from the third.
  starts_again = stage != 0 and (is_paused or not is_lingering)
  first = if starts_again { 0 } else if is_paused { 1 } else { 2 }
  rest = pool_notes(tab).words().list()[first..].join(" ")
  if is_paused { tab.click("Play") }
  wait(if starts_again { 3900ms } else { 2700ms })
  expect tones()[sung..].map(tone => pitch_name(tone.pitch, :sharps)).join(" ") == rest
}

test "a tune that's being heard once starts again when another tab reorders, and still plays once" {
  tab = play_backward_order(0)
  tab.click("Pause")
  prepare(tab, :other_tab)
  tab.click("Hear the frog tune")
  wait(1200ms)
  reorder(tab, :other_tab)
  wait(9s)
  expect heard() == "C4 " + "G4 G4 " + "C4 C4 C4 C4" and tab.is_visible("Play")
}
