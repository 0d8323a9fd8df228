// Page tests of writing the two tunes.
import test_tabs { BrowserTab, css, open_tab }
import ./sound/speaker { Speaker }
import ./helpers {
  SilentSpeaker, black_keys, caption, click_cell, grid_named, heard, open_pond, open_small_pond,
  point_at_cell, pool_notes, tunes, write_afresh,
}

with test_tabs, Speaker = SilentSpeaker {}

fn drag(tab: BrowserTab, from: (F64, Str), to: (F64, Str)) {
  point_at_cell(tab, "Tadpole tune", from.0, from.1)
  tab.pointer_down()
  point_at_cell(tab, "Tadpole tune", to.0, to.1)
}

test "what's written in the grids is heard, and becomes the first and last stages" {
  tab = open_pond("", "")
  click_cell(tab, "Frog tune", 31.0, "G3")
  drag(tab, (0.0, "E5"), (2.0, "C5"))
  tab.pointer_up()
  expect tunes(tab) == "E5:3 > -:31 G3:1" and heard() == "G3 E5"
  expect pool_notes(tab) == "E5"
  tab.type("Stage", "2")
  expect pool_notes(tab) == "G3"
}

test "a note is drawn in its own cells, with the other tune behind it" {
  tab = open_pond("-:2 D5:3", "G3:1")
  box = css(".editor.from-tadpole .written .body")
  expect ["x", "y", "width"].map(name => tab.attribute(box, name) else "") == ["55", "20", "43"]
  expect tab.attribute(css(".editor.from-tadpole .other"), "y") == "229"
  expect tab.count(css(".editor .from-both")) == 0
  click_cell(tab, "Tadpole tune", 0.0, "G3")
  expect tab.texts(css(".editor .from-both")) == ["G", "G"]
}

test "the grids shade just the bars that aren't played" {
  (frog, shade) = each(("C4:8", "144 360"), ("C4:17", "384 120"))
  tab = open_pond("C4:1", frog)
  box = css(".editor.from-tadpole .unplayed")
  expect ["x", "width"].map(name => tab.attribute(box, name) else "").join(" ") == shade
}

test "a note is moved by its body, stretched by its end and erased by a click" {
  tab = open_pond("C4:2", "G4:1")
  drag(tab, (1.0, "C4"), (3.0, "E4"))
  tab.pointer_up()
  expect tunes(tab) == "-:2 E4:2 > G4:1"
  drag(tab, (3.6, "E4"), (6.0, "A4"))
  tab.pointer_up()
  expect tunes(tab) == "-:2 E4:5 > G4:1"
  click_cell(tab, "Tadpole tune", 4.0, "E4")
  expect tunes(tab) == " > G4:1"
}

test "a drag is shown as it goes, and Escape calls it off" {
  tab = open_pond("C4:2 D4:2", "G4:1")
  drag(tab, (0.0, "A4"), (9.0, "A4"))
  expect tab.texts(css(".editor.from-tadpole .written")) == ["A"]
  tab.press("escape")
  tab.pointer_up()
  expect tunes(tab) == "C4:2 D4:2 > G4:1"
}

test "a click on the names of the pitches writes nothing" {
  tab = open_pond("C4:2", "G4:1")
  click_cell(tab, "Tadpole tune", -1.0, "E4")
  expect tunes(tab) == "C4:2 > G4:1"
}

test "a finger drags a note, whatever a second finger does" {
  tab = open_pond("E5:2", "G4:1")
  grid = grid_named("Tadpole tune")
  tab.finger_down(grid, 30.0, 9.0)
  tab.finger_move(grid, 60.0, 28.0)
  tab.finger_down(grid, 200.0, 200.0, finger: 2)
  tab.finger_up(finger: 2)
  tab.finger_move(grid, 90.0, 47.0)
  tab.finger_up()
  expect tunes(tab) == "-:4 C5:2 > G4:1"
}

test "writing takes the pool back to the tadpole, unless it's at the frog" {
  tab = open_small_pond()
  (stage, expected) = each(("2", "Tadpole stage 0 of 2"), ("3", "Frog stage 2 of 2"))
  tab.type("Stage", stage)
  click_cell(tab, "Frog tune", 6.0, "G3")
  expect caption(tab) == expected
}

test "a tune can be taken from the songbook, swapped or cleared" {
  tab = open_pond("D4:1", "G4:1")
  tab.click("Song for the frog")
  tab.click("Frogspawn")
  expect tab.texts(css(".editor [aria-haspopup]")) == ["Your own tune", "Frogspawn"]
  tab.click("Swap")
  expect tunes(tab) == "C4:1 -:7 C4:1 -:7 C4:1 -:7 C4:1 > D4:1"
  tab.click("Clear the tadpole tune")
  expect tunes(tab) == " > D4:1"
}

test "a tune can be typed, and each new note is heard" {
  tab = open_pond("", "")
  tab.focus(grid_named("Frog tune"))
  for key in ["e", "d", "backspace", "ctrl+c", "right", "g"] { tab.press(key) }

  expect tunes(tab) == " > E4:2 -:1 G4:2" and heard() == "E4 D4 G4"
}

test "after Clear, typing begins at the first beat, near middle C" {
  tab = open_tab("/")
  write_afresh(tab, "tadpole", "cdefgfedcdefgfed")
  write_afresh(tab, "tadpole", "cdefg")
  expect tunes(tab).starts_with("C4:2 D4:2 E4:2 F4:2 G4:2 > ")
  write_afresh(tab, "tadpole", "cde")
  expect tunes(tab).starts_with("C4:2 D4:2 E4:2 > ")
}

fn cursor_place(tab: BrowserTab, role: Str) -> List<Text> {
  ["x", "y"].map(name => tab.attribute(css(".from-{role} .cursor"), name) else "")
}

// The arrows leave the tune empty.
test "however the cursors were moved, Clear makes its own grid's fresh, and leaves the other's" {
  (cleared, other) = each(("tadpole", "frog"), ("frog", "tadpole"))
  way = each("letters", "arrows", "pointer")
  tab = open_pond("", "")
  fresh = cursor_place(tab, cleared)
  for grid in ["Tadpole tune", "Frog tune"] {
    match way {
      "letters" => for key in ["e", "g"] { tab.press_in(grid_named(grid), key) }
      "arrows" => for key in ["right", "up"] { tab.press_in(grid_named(grid), key) }
      else => click_cell(tab, grid, 20.0, "E5")
    }
  }

  moved = cursor_place(tab, other)
  expect moved != fresh and cursor_place(tab, cleared) == moved
  tab.click("Clear the {cleared} tune")
  expect cursor_place(tab, cleared) == fresh and cursor_place(tab, other) == moved
}

test "the cursor waits at the edge of a full grid" {
  tab = open_pond("", "")
  tab.focus(grid_named("Frog tune"))
  cursor = css(".from-frog .cursor")
  for _ in 0..17 { tab.press("c") }

  expect ["x", "width"].map(name => tab.attribute(cursor, name) else "") == ["502", "1"]
  tab.press("backspace")
  expect ["x", "width"].map(name => tab.attribute(cursor, name) else "") == ["475", "13"]
}

test "in a narrow window, typing brings the later bars into view" {
  tab = open_pond("", "")
  tab.resize(480, 800)
  tab.focus(grid_named("Frog tune"))
  for _ in 0..14 { tab.press("c") }

  frame = tab.bounding_box(css(".from-frog .scroller"))
  expect tab.bounding_box(css(".from-frog .cursor")).overlaps(frame)
}

test "in a narrow window, going back to the first step shows the names of the pitches again" {
  tab = open_pond("", "")
  tab.resize(480, 800)
  tab.focus(grid_named("Frog tune"))
  for key in ["c", "backspace"] {
    for _ in 0..12 { tab.press(key) }
  }

  expect tab.bounding_box(grid_named("Frog tune")).x
    >= tab.bounding_box(css(".from-frog .scroller")).x
}

test "the cursor can be seen after every key, in a window of any shape" {
  set_time_limit(120s)
  (width, height) = each((320, 600), (480, 240), (900, 300))
  role = each("tadpole", "frog")
  tab = open_pond("", "")
  tab.resize(width, height)
  tab.focus(css(".from-{role} .grid"))
  for (key, presses) in [("up", 9), ("e", 16), ("down", 12), ("backspace", 8), ("left", 16)] {
    for _ in 0..presses {
      tab.press(key)
      frame = tab.bounding_box(css(".from-{role} .scroller"))
      cursor = tab.bounding_box(css(".from-{role} .cursor"))
      expect frame.x <= cursor.x + cursor.width / 2.0 <= frame.x + frame.width
      expect 0.0 <= cursor.y + cursor.height / 2.0 <= F64(height)
    }
  }
}

test "a finger that scrolls a grid writes nothing" {
  tab = open_pond("", "")
  tab.resize(390, 1200)
  grid = grid_named("Tadpole tune")
  tab.finger_down(grid, 200.0, 50.0)
  tab.finger_move(grid, 150.0, 50.0)
  tab.finger_move(grid, 100.0, 50.0)
  tab.finger_up()
  expect tab.count(css(".written")) == 0 and pool_notes(tab) == "no notes"
}

test "a typed - brings in the flats, and each sign is heard and is one step for Undo" {
  tab = open_tab("/")
  write_afresh(tab, "tadpole", "e-f#c")
  expect pool_notes(tab) == "E♭4 G♭4 C4" and black_keys(tab) == "Flats"
  expect heard() == "E4 D♯4 F4 F♯4 C4"
  for _ in 0..2 { tab.click("Undo") }

  expect pool_notes(tab) == "E♭4 F4"
}

test "signs that reach no black key leave Black keys Off, and idle ones are no step for Undo" {
  tab = open_tab("/")
  write_afresh(tab, "tadpole", "-g-e+")
  expect pool_notes(tab) == "G3 F4" and black_keys(tab) == "Off"
  for _ in 0..3 { tab.click("Undo") }

  expect pool_notes(tab) == "no notes"
}

test "a typed # or + brings in the sharps, which a later - keeps" {
  tab = open_tab("/")
  write_afresh(tab, "tadpole", "f-c{each("#", "+")}e-")
  expect pool_notes(tab) == "E4 C♯4 D♯4" and black_keys(tab) == "Sharps"
}

test "a # that needs Alt is typed, but the browser keeps its keys for zooming" {
  tab = open_tab("/")
  write_afresh(tab, "tadpole", "c")
  for key in ["alt+#", "ctrl+alt+#", "ctrl+-", "meta+-", "alt+e"] { tab.press(key) }

  expect pool_notes(tab) == "D4"
}

test "Shift and Up go by a semitone or by a white key, as Black keys has it" {
  tab = open_tab("/")
  tab.click("Sharps")
  write_afresh(tab, "tadpole", "c")
  for key in ["left", "shift+up"] { tab.press(key) }

  expect pool_notes(tab) == "C♯4" and tab.is_disabled("Off")
  tab.press("shift+up")
  expect pool_notes(tab) == "D4" and black_keys(tab) == "Sharps"
  tab.click("Off")
  for _ in 0..6 { tab.press("tab") }

  tab.press("shift+up")
  expect pool_notes(tab) == "E4"
  for _ in 0..2 { tab.click("Undo") }

  expect pool_notes(tab) == "C♯4" and black_keys(tab) == "Sharps"
}

test "the cursor can still be seen when a typed sign makes the grids taller" {
  tab = open_tab("/")
  tab.resize(390, 600)
  write_afresh(tab, "frog", "g#")
  cursor = tab.bounding_box(css(".from-frog .cursor"))
  expect black_keys(tab) == "Sharps" and 0.0 <= cursor.y <= 600.0 - cursor.height
}

test "the Keys dialog explains the signs" {
  tab = open_tab("/")
  tab.click("Keys")
  expect tab.has_text(css("dialog"), "# or + raises the note that Backspace would take back")
  expect tab.has_text(css("dialog"), "- lowers it")
}
