// Page tests of the list of changes.
import test_tabs { BrowserTab, css, open_tab, wait }
import ./sound/speaker { Speaker }
import ./visits {
  SilentSpeaker, caption, heard, open_pond, open_small_pond, play_slowly, pool_notes,
}

with test_tabs, Speaker = SilentSpeaker {}

fn listed(tab: BrowserTab) -> List<Text> { tab.texts(css("li .what span")) }

fn verbs(tab: BrowserTab) -> Text { listed(tab).map(text => "{text.cut(' ').0}").join(" ") }

fn handle(row: Int) -> Text { css(".stages li:nth-child({row}) button:not(.stage)") }

fn move_by_keys(tab: BrowserTab, row: Int, keys: [Str]) {
  tab.press_in(handle(row), "space")
  for key in keys { tab.press(key) }

  tab.press("space")
}

test "the list names every change, and each row leads to its stage" {
  tab = open_small_pond()
  expect tab.texts(css(".changes h2")) == ["3 changes"]
  expect listed(tab) == ["Remove E5", "Shift D4 up to E4, ½ beat shorter", "Add G3 for 1 beat"]
  expect tab.texts(css("li .what small")) == ["bar 1, beat 3", "bar 1, beat 2", "bar 1, beat 4"]
  tab.click(css("li:nth-child(2) .stage"))
  expect pool_notes(tab) == "C4 E4" and tab.texts(css("[aria-current=step] .count")) == ["2"]
  expect tab.texts(css(".reached .count")) == ["0", "1", "2"]
  expect ["all", "gone", "come"].map(
    part => tab.attribute(css("[aria-current=step] .{part}"), "d") else ""
  ) == ["M 0 9 h 1.75 M 2 7 h 0.75", "M 2 8 h 1.75", "M 2 7 h 0.75"]
}

test "a change that's dragged to a new place is heard there" {
  tab = open_small_pond()
  tab.drag(handle(2), handle(1))
  expect verbs(tab) == "Shift Remove Add" and tab.count(css(".toast")) == 0
  play_slowly(tab)
  wait(9s)
  expect heard() == "C4 D4 E5 " + "C4 E4 E5 " + "C4 E4 " + "C4 E4 G3"
}

test "a change can't get ahead of the one that makes room for it" {
  tab = open_small_pond()
  move_by_keys(tab, 3, ["up", "up"])
  expect verbs(tab) == "Remove Add Shift" and tab.has_text(css(".toast"), "any sooner")
}

test "a change that's moved later takes along the one that needs its room" {
  tab = open_small_pond()
  move_by_keys(tab, 1, ["down", "down"])
  expect verbs(tab) == "Shift Remove Add" and tab.has_text(css(".toast"), "any later")
}

// The first and last stages come to 146 and 47. Between them, "C4 D4" is 18, "C4 E4" is 33, "C4 E4
// E5" is 135 and "C4 D4 G3" is 30.
test "the buttons put the changes in order, and the roughness follows" {
  tab = open_small_pond()
  tab.click("Next stage")
  expect tab.is_visible("Roughness 244")
  tab.click("Start to end")
  expect verbs(tab) == "Shift Remove Add" and tab.is_visible("Roughness 361")
  expect caption(tab).ends_with("stage 1 of 3") and pool_notes(tab) == "C4 E4 E5"
  tab.click("Smooth")
  expect verbs(tab) == "Remove Add Shift" and tab.is_visible("Roughness 241")
}

test "new tunes get the smooth order" {
  tab = open_pond("C4:2 E4:1 -:3 G3:2", "C4:2 D4:2 E5:4")
  tab.click("Swap")
  expect verbs(tab) == "Remove Add Shift" and tab.is_visible("Roughness 241")
}

test "a shuffle keeps the same changes" {
  tab = open_tab("/")
  before = listed(tab)
  tab.click("Shuffle")
  expect listed(tab) != before and listed(tab).sorted() == before.sorted()
}

test "with no changes there's nothing to put in order" {
  tab = open_pond("C4:1", "C4:1")
  expect tab.is_visible("Once the tunes differ, their changes are listed here.")
  expect tab.is_disabled("Shuffle")
}

test "the longest list scrolls to the current stage" {
  tab = open_pond("G3:1 ".repeat(32), "E5:1 ".repeat(32))
  tab.type("Stage", "64")
  expect tab.bounding_box(css("[aria-current=step]")).overlaps(tab.bounding_box(css(".stages")))
}

// Four C4s become four G4s, from beat 4 back to beat 1. A beat takes a second.
fn play_backward_order(stage: Int) -> BrowserTab {
  tab = open_pond("C4:2 ".repeat(4), "G4:2 ".repeat(4), order: "0 1 2 3")
  expect tab.texts(css("li .what small")) == [4, 3, 2, 1].map(beat => "bar 1, beat {beat}")
  tab.set_frame_rate(4)
  tab.type("Stage", "{stage}")
  tab.type("Tempo", "60")
  tab.click("Play")
  tab
}

test "a reordering that changes the tune starts its lap again" {
  tab = play_backward_order(2)
  wait(1200ms)
  tab.click("Start to end")
  wait(3900ms)
  expect heard() == "C4 C4 " + "G4 G4 C4 C4" and caption(tab).ends_with("stage 2 of 4")
  wait(4s)
  expect heard() == "C4 C4 " + "G4 G4 C4 C4 " + "G4 G4 G4 C4"
  expect caption(tab).ends_with("stage 3 of 4")
}

test "a reordering that leaves the tune as it was keeps the beat" {
  tab = play_backward_order(0)
  wait(1200ms)
  tab.click("Start to end")
  wait(6700ms)
  expect heard() == "C4 C4 C4 C4 " + "G4 C4 C4 C4" and caption(tab).ends_with("stage 1 of 4")
}
