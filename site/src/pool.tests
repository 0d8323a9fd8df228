// Page tests of what's drawn in the pool, and said under it.
import test_tabs { BrowserTab, css, open_tab }
import ./helpers { caption, open_pond, open_small_pond, outlook, pool_notes }

with test_tabs

test "stepping through the stages ends at the frog" {
  tab = open_tab("/")
  expect tab.is_disabled("Previous stage")
  for _ in 0..12 { tab.click("Next stage") }
  expect tab.is_disabled("Next stage")
  expect tab.texts(css(".pool .note")).join("") == "EEFGGFEDCCDEDCC"
  expect tab.texts(css(".caption h2")) == ["Frog stage 12 of 12"]
  tab.type("Stage", "5")
  tab.click("Previous stage")
  expect tab.texts(css(".caption h2")) == ["Two-legged tadpole stage 4 of 12"]
}

test "the creature grows hind legs, then front legs, and loses its tail" {
  tab = open_tab("/")
  (stage, parts) = each((0, [1, 0, 0]), (5, [1, 2, 0]), (9, [1, 2, 2]), (12, [0, 2, 2]))
  tab.type("Stage", "{stage}")
  expect ["tail", "hind-leg", "front-leg"].map(part => Int(tab.count(css(".portrait .{part}"))))
    == parts
}

test "each stage shows its notes, and says what comes next" {
  tab = open_small_pond()
  (stage, notes, words) = each(
    (0, "C4 D4 E5", "Next: Remove E5 (bar 1, beat 3)"),
    (1, "C4 D4", "Next: Shift D4 up to E4, ½ beat shorter (bar 1, beat 2)"),
    (2, "C4 E4", "Next: Add G3 for 1 beat (bar 1, beat 4)"),
    (3, "C4 E4 G3", "Fully grown. This is the frog tune."),
  )
  tab.type("Stage", "{stage}")
  expect pool_notes(tab) == notes and outlook(tab) == words
}

test "two silent tunes leave the pool empty" {
  tab = open_pond("", "")
  expect pool_notes(tab) == "no notes" and caption(tab) == "Tadpole stage 0 of 0"
  expect outlook(tab) == "The two tunes are the same, so change one of them."
}

test "a note is colored by the tune that it belongs to, and the newest is marked" {
  tab = open_pond("C4:2 D4:2 B4:4", "C4:2 E4:2", order: "1 0")
  tab.click("Next stage")
  expect ["from-both", "from-frog", "from-tadpole", "newest"].flat_map(
    kind => tab.texts(css(".pool .{kind}"))
  ) == ["C", "E", "B", "E"]
}

test "the pool marks the note that's about to move, and where it will land" {
  tab = open_small_pond()
  tab.click("Next stage")
  expect tab.attribute(css(".leaving"), "d") == tab.attribute(css(".pool .from-tadpole path"), "d")
  landing = tab.attribute(css(".arriving"), "d")
  tab.click("Next stage")
  expect tab.attribute(css(".pool .newest path"), "d") == landing
}

test "time runs clockwise from the top of the pool, and higher notes lie farther out" {
  tab = open_pond("C4:4 E4:4", "C4:4 E4:4")
  across = ["C", "E"].map(letter => tab.attribute(css(".pool text", text: letter), "x") else "")
  expect across == ["152", "-192"]
}

test "four bars go once around the pool too" {
  tab = open_pond("C4:16 -:4 E4:8", "C4:1")
  across = ["C", "E"].map(letter => tab.attribute(css(".pool text", text: letter), "x") else "")
  expect across == ["152", "-192"] and tab.count(css(".pool .bar-line")) == 4
}

test "a note that takes half the lap goes from the top of the pool to the bottom" {
  tab = open_pond("C4:4", "C4:4 E4:4")
  expect tab.attribute(css(".pool .note path"), "d")
    == "M 11.1 -161.1 A 161.5 161.5 0 0 1 11.1 161.1 A 9.5 9.5 0 0 1 9.8 142.2 "
      + "A 142.5 142.5 0 0 0 9.8 -142.2 A 9.5 9.5 0 0 1 11.1 -161.1 Z"
}

fn note_x(tab: BrowserTab, origin: Str) -> F64 {
  tab.attribute(css(".pool .from-{origin} text"), "x")?.to_float() else panic("there's no note")
}

// The note is at the right of the pool, so its x is its distance from the middle. A note is 19
// thick.
test "a semitone's shift moves a note in the pool, even in the widest tunes" {
  every_key = "G3 G#3 A3 A#3 B3 C4 C#4 D4 D#4 E4 F4 F#4 G4 G#4 A4 A#4 B4 C5 C#5 D5 D#5 E5"
  (rest, least) = each<(Text, F64)>(
    ("G4:23", 19.9),
    ("G3:1 E5:22", 8.9),
    ("{every_key.replace(" ", ":1 ")}:1", 5.3),
  )
  (from, to) = each(("E4", "F4"), ("F4", "F#4"), ("D#4", "E4"))
  tab = open_pond("-:7 {from}:2 {rest}", "-:7 {to}:2 {rest}")
  before = note_x(tab, "tadpole")
  tab.click("Next stage")
  expect note_x(tab, "frog") - before >= least
}
