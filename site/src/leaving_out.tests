// Page tests of leaving a change out.
import random
import test_tabs { BrowserTab, css, open_blank_tab, open_tab, wait }
import ./rules/change { Change }
import ./rules/growth { Growth }
import ./rules/notation
import ./rules/samples { is_same_match, opening_of, random_tune }
import ./sound/speaker { Speaker }
import ./helpers {
  SilentSpeaker, bring_back, caption, choose_song, grid_named, heard, link_of, listed, messages,
  open_pond, open_small_pond, outlook, pool_notes, rows, saved_pond, tunes,
}

with test_tabs, Speaker = SilentSpeaker {}

fn leave_out(tab: BrowserTab, number: Int) { tab.click("Leave out change {number}") }

fn frog_song(tab: BrowserTab) -> Text {
  tab.texts(css("[aria-label='Song for the frog']")).join("")
}

test "a shift that's left out leaves the tadpole's note, and one Undo brings it back" {
  tab = open_tab("/")
  (before, old_tunes) = (rows(tab), tunes(tab))
  expect before[0] == "Shift C4 up to E4 at bar 1, beat 2"
  leave_out(tab, 1)
  expect tunes(tab) == old_tunes.replace("> E4:2 E4:2", "> E4:2 C4:2")
  expect frog_song(tab) == "Your own tune"
  for role in ["tadpole", "frog"] {
    expect tab.texts(css(".editor.from-{role} .written.from-both")) == ["C", "G", "E", "C"]
  }

  expect rows(tab) == before[1..] and tab.is_visible("Roughness 287")
  expect tab.count(css(".earlier")) == 0 and caption(tab) == "Tadpole stage 0 of 11"
  tab.type("Stage", "11")
  expect pool_notes(tab) == "E4 C4 F4 G4 G4 F4 E4 D4 C4 C4 D4 E4 D4 C4 C4"

  tab.click("Undo")
  expect frog_song(tab) == "Ode to Joy" and rows(tab) == before and before.size == 12
  expect tab.is_visible("Roughness 193") and tab.is_disabled("Undo")
}

test "the stage's number drops only if the change had been made" {
  notes = "C4 E4 G4 G4 G4 F4 G4 F4 F4 E4 E4 D4 D4 C4"
  tab = open_tab("/")
  tab.type("Stage", "4")
  expect listed(tab)[1] == "Shift G4 down to F4"
  leave_out(tab, 2)
  expect caption(tab).ends_with("stage 3 of 11") and pool_notes(tab) == notes
  expect listed(tab)[10] == "Shift E4 down to D4"
  leave_out(tab, 11)
  expect caption(tab).ends_with("stage 3 of 10") and pool_notes(tab) == notes
  expect tab.is_visible("Roughness 185")
}

test "the change that made the current stage counts as made, and the next doesn't" {
  (number, stage, notes) = each((2, 1, "C4 D4"), (3, 2, "C4 E4"))
  tab = open_small_pond()
  tab.type("Stage", "2")
  leave_out(tab, number)
  expect caption(tab).ends_with("stage {stage} of 2") and pool_notes(tab) == notes
}

test "the pool makes no change that it hadn't reached, when a × takes several that it had" {
  tab = open_tab("/")
  tab.type("Stage", "9")
  leave_out(tab, 8)
  expect caption(tab).ends_with("stage 7 of 10")
  expect pool_notes(tab) == "E4 E4 F4 G4 G4 F4 G4 F4 F4 E4 E4 D4 C4 C4"
  expect messages(tab) == ["That also erased 1 note of the frog."]
  tab.click("Undo")
  expect caption(tab).ends_with("stage 9 of 12")

  tab.type("Stage", "7")
  leave_out(tab, 6)
  expect caption(tab).ends_with("stage 5 of 10")
  expect pool_notes(tab) == "E4 E4 F4 G4 G4 F4 G4 F4 F4 E4 E4 D4 D4 C4"
  expect messages(tab)
    == ["That also shortened 1 note of the frog.", "That also erased 1 note of the frog."]
}

test "Undo and Redo of a × bring back its stages, without its message" {
  tab = open_tab("/")
  tab.type("Stage", "9")
  leave_out(tab, 8)
  for button in ["Dismiss", "Undo", "Redo"] { tab.click(button) }

  expect caption(tab).ends_with("stage 7 of 10") and messages(tab).is_empty()
  for button in ["Undo", "Start to end"] { tab.click(button) }

  expect caption(tab).ends_with("stage 9 of 12") and tab.is_disabled("Redo")
}

test "a note that was to be added leaves a rest" {
  tab = open_tab("/")
  expect listed(tab)[8] == "Add D4 for 1 beat"
  leave_out(tab, 9)
  expect tunes(tab)
    .ends_with("> E4:2 E4:2 F4:2 G4:2 G4:2 F4:2 E4:2 -:2 C4:2 C4:2 D4:2 E4:2 D4:3 C4:1 C4:4")
  expect tab.is_visible("11 changes") and tab.is_visible("Roughness 195")
}

test "a note that was to be removed stays, until the tunes are the same" {
  tab = open_tab("/?tadpole=C4:2+D4:2+E4:2&frog=C4:2")
  expect listed(tab)[1] == "Remove E4"
  leave_out(tab, 2)
  expect link_of(tab).ends_with("?tadpole=C4:2+D4:2+E4:2&frog=C4:2+-:2+E4:2&order=0")
  leave_out(tab, 1)
  expect tab.is_visible("0 changes") and listed(tab).is_empty()
  expect outlook(tab) == "The two tunes are the same, so change one of them."
}

test "what's left keeps its order and its flats through a reload" {
  tab = open_tab("/")
  choose_song(tab, "frog", "Twinkle in Minor")
  tab.click("Start to end")
  leave_out(tab, 1)
  tab.reload()
  expect rows(tab) == [
    "Shift A4 down to A♭4 at bar 2, beat 2",
    "Shift E4 down to E♭4 at bar 3, beat 3",
    "Shift E4 down to E♭4 at bar 3, beat 4",
  ]
}

test "Space plays straight afterwards, and no lap has the change" {
  tab = open_tab("/?tadpole=C4:2+D4:2+E4:2&frog=E4:2+F4:2+G4:2")
  tab.set_frame_rate(4)
  tab.click("Start to end")
  match each("click", "enter", "space") {
    "click" => leave_out(tab, 2)
    key => tab.press_in("Leave out change 2", key)
  }

  expect tab.is_visible("Play")
  tab.press("space")
  wait(10s)
  expect heard() == "C4 D4 E4 " + "E4 D4 E4 " + "E4 D4 G4" and tab.is_visible("Grow again")
}

test "a change that made room takes the one that needed it along, and the rest keep their order" {
  tab = open_tab("/")
  tab.click("Start to end")
  before = rows(tab)
  expect listed(tab)[5..7] == ["Shift G4 down to E4, 1 beat shorter", "Add D4 for 1 beat"]
  leave_out(tab, 6)
  after = before[..5] + before[7..]
  expect rows(tab) == after
  tab.click("Undo")
  expect rows(tab) == before
  tab.click("Redo")
  expect rows(tab) == after
}

test "the page says how many other notes were erased, and Space still plays" {
  tab = open_tab("/")
  choose_song(tab, "tadpole", "London Bridge")
  choose_song(tab, "frog", "Für Elise")
  expect listed(tab)[14] == "Remove G4"
  leave_out(tab, 15)
  expect listed(tab).size == 16 and messages(tab) == ["That also erased 3 notes of the frog."]
  tab.press("space")
  expect tab.is_visible("Pause")
}

test "one message tells of both the erased notes and the shortened ones" {
  tab = open_tab("/?tadpole=C4:8&frog=E5:2+D5:2+-:2+E5:4")
  expect listed(tab)[0] == "Remove C4"
  leave_out(tab, 1)
  expect messages(tab)
    == ["That also erased 2 notes of the frog. That also shortened 1 note of the frog."]
}

test "the page says when the order is lost" {
  tab = open_tab("/?tadpole=E5:2+-:2+C4:2+-:10+G4:2+A4:2&frog=-:4+E5:4+-:8+A4:2+B4:2")
  tab.click("Start to end")
  expect listed(tab)[0] == "Remove C4"
  leave_out(tab, 1)
  expect listed(tab).size == 4
  expect messages(tab)
    == ["That also shortened 1 note of the frog. The other changes were smoothed afresh."]
}

test "when the list is smoothed, the stage's number drops by one for a change that had been made" {
  tab = open_tab("/?tadpole=E5:2+-:2+C4:2+-:10+G4:2+A4:2&frog=-:4+E5:4+-:8+A4:2+B4:2")
  tab.click("Start to end")
  tab.type("Stage", "3")
  leave_out(tab, 1)
  expect listed(tab) == ["Remove E5", "Shift G4 up to A4", "Shift A4 up to B4", "Add E5 for 1 beat"]
  expect caption(tab).ends_with("stage 2 of 4") and pool_notes(tab) == "C4 A4 A4"
}

test "a tie that's matched the other way loses the order, though no note is altered" {
  tab = open_tab("/?tadpole=-:8+C4:2+-:2+C4:2+-:2+G4:2+A4:2&frog=E5:2+-:8+C4:2+-:4+A4:2+B4:2")
  tab.click("Start to end")
  expect listed(tab)[0] == "Add E5 for 1 beat"
  leave_out(tab, 1)
  expect messages(tab) == ["The other changes were smoothed afresh."]
}

fn saved_growth(tab: BrowserTab) -> Growth {
  saved_pond(tab)?.grow() else panic("no growth is saved")
}

// What the page has to say, found by comparing what was there before and after.
fn news_of(before: Growth, after: Growth, left_out: Change) -> List<Text> {
  lost = before.frog.notes().filter(note => not after.frog.has(note) and note != left_out.given())
  parts = after.frog.notes().filter(note => note != left_out.taken())
  shortened = lost.count(note => parts.any(part => part.overlaps(note)))
  var sentences = List<Text>()
  for (verb, count) in [("erased", lost.size - shortened), ("shortened", shortened)] {
    if count == 1 { sentences.push("That also {verb} 1 note of the frog.") }
    if count > 1 {
      sentences.push("That also {verb} {count} notes of the frog.")
    }
  }

  were_at = old_places(before, after)
  if were_at.size < after.changes.size or were_at != were_at.sorted() {
    sentences.push("The other changes were smoothed afresh.")
  }

  if sentences.is_empty() { [] } else { [sentences.join(" ")] }
}

// Where the changes that are left stood before. Any that are new have no place.
fn old_places(before: Growth, after: Growth) -> List<Int> {
  after.changes
    .filter_map(later => before.changes.find_where(earlier => is_same_match(later, earlier)))
    .map(place => Int(place))
}

test "whichever change is left out, the page says just what else was altered" {
  set_time_limit(120s)
  seed = each<u32>(1, 2, 3, 4, 5, 6, 7, 8)
  scores = [seed, seed + 100].map(n => notation.write(opening_of(random_tune(n), 8)))
  var dice = random.new(seed)
  tab = open_pond(scores[0], scores[1])
  tab.click("Swap")
  while listed(tab).size > 1 {
    tab.click("Shuffle")
    before = saved_growth(tab)
    at = dice.below(before.changes.size)
    leave_out(tab, at + 1)
    expect messages(tab) == news_of(before, saved_growth(tab), before.changes[at])
    if tab.is_visible("Dismiss") { tab.click("Dismiss") }
  }
}

test "a pool that had made every change is still at the frog, when a × takes two of them" {
  tab = open_small_pond()
  tab.type("Stage", "3")
  leave_out(tab, 1)
  expect caption(tab) == "Frog stage 1 of 1" and pool_notes(tab) == "C4 E4 E5"
  tab.click("Undo")
  expect caption(tab) == "Frog stage 3 of 3" and pool_notes(tab) == "C4 E4 G3"
}

// The E5 covers the whole frog, so the shift of C4 becomes a removal.
test "if a smoothed list is too short for the stage, the pool goes to the last" {
  tab = open_pond("E5:4 C4:2", "G3:1 A3:1 D4:2")
  tab.type("Stage", "3")
  expect listed(tab)[0] == "Remove E5" and caption(tab) == "Froglet stage 3 of 4"
  leave_out(tab, 1)
  expect messages(tab)
    == ["That also erased 3 notes of the frog. The other changes were smoothed afresh."]
  expect caption(tab) == "Frog stage 1 of 1" and pool_notes(tab) == "E5"
}

test "it sets aside one's own tunes when a link's are changed, and nothing else" {
  tab = open_small_pond()
  for number in [3, 2] { leave_out(tab, number) }

  expect tab.count(css(".earlier")) == 0
  tab.visit("/?tadpole=A4:2+B4:2&frog=")
  leave_out(tab, 1)
  expect tab.count(css(".earlier")) == 1
  bring_back(tab, 1)
  expect tunes(tab) == "C4:2 D4:2 E5:4 > C4:2 D4:2"
}

test "another tab follows, with the same order" {
  (tab, other_tab) = (open_tab("/"), open_tab("/"))
  tab.click("Start to end")
  leave_out(other_tab, 1)
  leave_out(tab, 1)
  expect rows(tab).size == 10 and rows(other_tab) == rows(tab)
}

// A beat takes half a second, and the edit comes during the second.
test "the lap starts again just when it would after writing" {
  set_time_limit(120s)
  (buttons, expected) = each<(List<Text>, Text)>(
    (["Play"], "C4 D4 E5"),
    (["Linger", "Play"], "E5"),
    (["Hear the tadpole tune"], "E5"),
    (["Play", "Pause"], "C4 D4 E5"),
    (["Linger", "Play", "Pause"], "C4 D4 E5"),
  )
  tab = open_small_pond()
  tab.set_frame_rate(4)
  tab.type("Tempo", "120")
  for button in buttons {
    tab.click(button)
    if button is not "Linger" { wait(600ms) }
  }

  before = listed(tab)

  // Enter erases the frog's first note. A new note would be sounded as it's written.
  if each(false, true) { leave_out(tab, 3) } else { tab.press_in(grid_named("Frog tune"), "enter") }
  expect listed(tab) != before
  if buttons.has("Pause") { tab.click("Play") }
  wait(1200ms)
  expect heard() == "C4 D4 {expected}"
}

test "Tab reaches each row's button, and goes on from the same place once its row has gone" {
  tab = open_small_pond()
  tab.press_in(css("li:nth-child(2) .stage"), "tab")
  expect tab.is_focused("Leave out change 2")
  tab.press("enter")
  for _ in 0..3 { tab.press("tab") }

  expect tab.is_focused("Leave out change 2") and listed(tab) == ["Remove E5", "Add G3 for 1 beat"]
}

test "the hint mentions it" {
  expect open_tab("/").has_text(css(".changes .hint"), "× to leave that change out")
}

test "on a phone the button is big enough for a finger, and a tap only leaves its change out" {
  tab = open_blank_tab()
  tab.add_touch_screen()
  tab.resize(390, 800)
  tab.visit("/")
  buttons = tab.bounding_boxes(css(".leave-out"))
  expect buttons.size == 12 and buttons.all(box => box.width >= 44.0 and box.height >= 44.0)
  expect not tab.overflows_horizontally(css("html"))
    and not tab.overflows_horizontally(css(".stages"))
  tab.tap("Leave out change 9")
  expect caption(tab) == "Tadpole stage 0 of 11" and tab.is_visible("Roughness 195")
}

test "on a laptop each row has over 140 pixels for its words, and a × that's clear of them" {
  tab = open_tab("/")
  tab.resize(1280, 800)
  expect tab.bounding_boxes(css("li .what")).count(box => box.width >= 140.45) == 12
  button = tab.bounding_box("Leave out change 1")
  expect button.width >= 24.0
    and not button.overlaps(tab.bounding_box(css("li:first-child .stage")))
  expect not tab.overflows_horizontally(css(".stages"))
}

test "a press that slips a little still leaves the change out" {
  tab = open_small_pond()
  tab.point_at("Leave out change 2", 10.0, 10.0)
  tab.pointer_down()
  tab.point_at("Leave out change 2", 14.0, 20.0)
  tab.pointer_up()
  expect listed(tab) == ["Remove E5", "Add G3 for 1 beat"]
}
