import test_tabs { BrowserTab, css, open_tab, wait }
import ./helpers { caption, link_of, open_pond, open_small_pond, outlook, play_slowly, pool_notes }

with test_tabs

test "the page opens on a tadpole that's ready to grow" {
  tab = open_tab("/")
  expect tab.texts(css(".pool .note")).join("") == "CCGGAAGFFEEDDC"
}

test "stepping through the stages ends at the frog" {
  tab = open_tab("/")
  expect tab.is_disabled("Previous stage")
  for _ in 0..12 { tab.click("Next stage") }
  expect tab.is_disabled("Next stage")
  expect tab.texts(css(".pool .note")).join("") == "EEFGGFEDCCDEDCC"
  expect tab.texts(css(".caption h2")) == ["Frog stage 12 of 12"]
  tab.type("Stage", "5")
  tab.click("Previous stage")
  expect tab.texts(css(".caption h2")) == ["Two-legged tadpole stage 4 of 12"]
}

test "the creature grows hind legs, then front legs, and loses its tail" {
  tab = open_tab("/")
  (stage, parts) = each((0, [1, 0, 0]), (5, [1, 2, 0]), (9, [1, 2, 2]), (12, [0, 2, 2]))
  tab.type("Stage", "{stage}")
  expect ["tail", "hind-leg", "front-leg"].map(part => Int(tab.count(css(".portrait .{part}"))))
    == parts
}

test "each stage shows its notes, and says what comes next" {
  tab = open_small_pond()
  (stage, notes, words) = each(
    (0, "C4 D4 E5", "Next: Remove E5 (bar 1, beat 3)"),
    (1, "C4 D4", "Next: Shift D4 up to E4, ½ beat shorter (bar 1, beat 2)"),
    (2, "C4 E4", "Next: Add G3 for 1 beat (bar 1, beat 4)"),
    (3, "C4 E4 G3", "Fully grown. This is the frog tune."),
  )
  tab.type("Stage", "{stage}")
  expect pool_notes(tab) == notes and outlook(tab) == words
}

test "a note is colored by the tune that it belongs to, and the newest is marked" {
  tab = open_pond("C4:2 D4:2 B4:4", "C4:2 E4:2", order: "1 0")
  tab.click("Next stage")
  expect ["from-both", "from-frog", "from-tadpole", "newest"].flat_map(
    kind => tab.texts(css(".pool .{kind}"))
  ) == ["C", "E", "B", "E"]
}

test "time runs clockwise from the top of the pool, and higher notes lie farther out" {
  tab = open_pond("C4:4 E4:4", "C4:4 E4:4")
  across = ["C", "E"].map(letter => tab.attribute(css(".pool text", text: letter), "x") else "")
  expect across == ["152", "-192"]
}

test "four bars go once around the pool too" {
  tab = open_pond("C4:16 -:4 E4:8", "C4:1")
  across = ["C", "E"].map(letter => tab.attribute(css(".pool text", text: letter), "x") else "")
  expect across == ["152", "-192"] and tab.count(css(".pool .bar-line")) == 4
}

test "the grids shade just the bars that aren't played" {
  (frog, shade) = each(("C4:8", "144 360"), ("C4:17", "384 120"))
  tab = open_pond("C4:1", frog)
  box = css(".editor.from-tadpole .unplayed")
  expect ["x", "width"].map(name => tab.attribute(box, name) else "").join(" ") == shade
}

test "two silent tunes leave the pool empty" {
  tab = open_pond("", "")
  expect pool_notes(tab) == "no notes" and caption(tab) == "Tadpole stage 0 of 0"
  expect outlook(tab) == "The two tunes are the same, so change one of them."
}

test "the link that's copied has both tunes and their order" {
  tab = open_pond("C4:2 D4:2", "E4:2 F4:2", order: each("0 1", "1 0"))
  expect link_of(tab).ends_with(tab.address())
}

test "a broken link says so, and leaves the usual tunes" {
  tab = open_tab(each("/?tadpole=C4:0&frog=D4:2", "/?tadpole=C4:2"))
  expect tab.is_visible("The tunes in that link couldn't be read.")
  expect caption(tab) == "Tadpole stage 0 of 12"
}

test "the shortcuts do what the help says" {
  tab = open_small_pond()
  for key in [".", ".", ",", "l", "p"] { tab.press(key) }

  expect pool_notes(tab) == "C4 D4"
    and outlook(tab).starts_with("Lingering")
    and tab.is_visible("Pause")
  tab.click("Clear the tadpole tune")
  tab.press("ctrl+z")
  expect pool_notes(tab) == "C4 D4"
  tab.press("ctrl+shift+z")
  expect pool_notes(tab) == "no notes"
  tab.press("?")
  expect tab.is_visible("Play or pause")
}

test "typing a song's name in its menu isn't taken for a shortcut" {
  tab = open_small_pond()
  tab.click("Song for the frog")
  tab.press("p")
  expect tab.is_focused("Puddle Hop") and tab.is_visible("Play")
}

test "Space plays and pauses, except on a button" {
  tab = open_small_pond()
  tab.press("space")
  expect tab.is_visible("Pause")
  tab.press_in("Linger", "space")
  expect tab.is_visible("Pause") and outlook(tab).starts_with("Lingering")
  tab.press_in(css(".from-frog .grid"), "space")
  expect tab.is_visible("Play")
}

test "Space plays and pauses after Keep is clicked" {
  tab = open_tab("/")
  tab.click(css("li:nth-child(5) .stage"))
  tab.click("Keep as the new tadpole")
  tab.press("space")
  expect tab.is_visible("Pause")
  tab.press("space")
  expect tab.is_visible("Play")
}

test "Space plays and pauses after any button that disables or removes itself" {
  keep = "Keep as the new tadpole"
  clicks = each<List<Text>>(
    ["Next stage", keep],
    ["Next stage", keep, css(".kept"), "Let it go"],
    ["Next stage", keep, css(".kept"), "Let it go", "Catch it"],
    ["Next stage", keep, "Earlier tunes 1", "Let them go"],
    ["Next stage", "Previous stage"],
    ["Next stage", "Next stage", "Next stage"],
    ["Undo"],
    ["Undo", "Redo"],
  )
  tab = open_small_pond()
  tab.set_frame_rate(4)
  for target in clicks { tab.click(target) }

  wait(1s)
  tab.key_down("space")
  tab.key_repeat("space")
  tab.key_up("space")
  expect tab.is_visible("Pause")
  tab.press("space")
  expect tab.is_visible("Play")
}

test "after Keep is clicked during play, Space pauses, even once there's a stage to keep again" {
  tab = open_small_pond()
  tab.click("Next stage")
  play_slowly(tab)
  tab.click("Keep as the new tadpole")
  wait(2500ms)
  tab.press("space")
  expect tab.is_visible("Play") and caption(tab) == "Two-legged tadpole stage 1 of 2"
}

test "Space on one of the shelf's buttons only presses that" {
  tab = open_small_pond()
  tab.click("Next stage")
  tab.press_in("Keep as the new tadpole", "space")
  expect tab.count(css(".kept")) == 1 and tab.is_visible("Play")
  tab.press_in(css(".kept"), "space")
  expect tab.is_visible("Let it go") and tab.is_visible("Play")
}

test "P that's held a moment too long doesn't pause again" {
  tab = open_small_pond()
  tab.key_down("p")
  tab.key_repeat("p")
  expect tab.is_visible("Pause")
}

test "a key that turns something on or off does so once, however long it's held" {
  (key, is_on_grid) =
    each(("p", false), ("l", false), ("space", false), ("space", true), ("enter", true))
  tab = open_small_pond()
  if is_on_grid { tab.focus(css(".from-frog .grid")) }
  shown = css(".play, .outlook, .editor .written")
  before = tab.texts(shown)
  tab.key_down(key)
  pressed = tab.texts(shown)
  tab.key_repeat(key)
  expect pressed != before and tab.texts(shown) == pressed
}

test "a key that steps goes on stepping while it's held" {
  tab = open_small_pond()
  tab.key_down(".")
  tab.key_repeat(".")
  expect caption(tab) == "Froglet stage 2 of 3"
}

test "the page fits a phone, a tablet and a laptop" {
  tab = open_tab("/")
  tab.resize(each(320, 820, 1280), 720)
  expect not tab.overflows_horizontally(css("html"))
  play = tab.bounding_box("Play")
  tab.type("Stage", "5")
  expect tab.bounding_box("Play") == play and play.y + play.height < 720.0
}

test "nothing that's clicked or typed at random breaks the page" {
  set_time_limit(120s)
  tab = open_tab("/")
  tab.set_frame_rate(4)
  tab.run_random_steps(120)
}

test "a note that takes half the lap goes from the top of the pool to the bottom" {
  tab = open_pond("C4:4", "C4:4 E4:4")
  expect tab.attribute(css(".pool .note path"), "d")
    == "M 11.1 -161.1 A 161.5 161.5 0 0 1 11.1 161.1 A 9.5 9.5 0 0 1 9.8 142.2 "
      + "A 142.5 142.5 0 0 0 9.8 -142.2 A 9.5 9.5 0 0 1 11.1 -161.1 Z"
}

test "the pool marks the note that's about to move, and where it will land" {
  tab = open_small_pond()
  tab.click("Next stage")
  expect tab.attribute(css(".leaving"), "d") == tab.attribute(css(".pool .from-tadpole path"), "d")
  landing = tab.attribute(css(".arriving"), "d")
  tab.click("Next stage")
  expect tab.attribute(css(".pool .newest path"), "d") == landing
}

// The note is at the right of the pool, so its x is its distance from the middle. A note is 19
// thick.
test "a semitone's shift moves a note in the pool, even in the widest tunes" {
  every_key = "G3 G#3 A3 A#3 B3 C4 C#4 D4 D#4 E4 F4 F#4 G4 G#4 A4 A#4 B4 C5 C#5 D5 D#5 E5"
  (rest, least) = each<(Text, F64)>(
    ("G4:23", 19.9),
    ("G3:1 E5:22", 8.9),
    ("{every_key.replace(" ", ":1 ")}:1", 5.3),
  )
  (from, to) = each(("E4", "F4"), ("F4", "F#4"), ("D#4", "E4"))
  tab = open_pond("-:7 {from}:2 {rest}", "-:7 {to}:2 {rest}")
  before = note_x(tab, "tadpole")
  tab.click("Next stage")
  expect note_x(tab, "frog") - before >= least
}

fn note_x(tab: BrowserTab, origin: Str) -> F64 {
  tab.attribute(css(".pool .from-{origin} text"), "x")?.to_float() else panic("there's no note")
}
