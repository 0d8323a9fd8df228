// Page tests of the keys that play and step. composing.tests has the grids' keys.
import test_tabs { css, open_tab, wait }
import ./helpers { caption, open_pond, open_small_pond, outlook, play_slowly, pool_notes }

with test_tabs

test "the shortcuts do what the help says" {
  tab = open_small_pond()
  for key in [".", ".", ",", "l", "p"] { tab.press(key) }

  expect pool_notes(tab) == "C4 D4"
    and outlook(tab).starts_with("Lingering")
    and tab.is_visible("Pause")
  tab.click("Clear the tadpole tune")
  tab.press("ctrl+z")
  expect pool_notes(tab) == "C4 D4"
  tab.press("ctrl+shift+z")
  expect pool_notes(tab) == "no notes"
  tab.press("?")
  expect tab.is_visible("Play or pause")
}

test "typing a song's name in its menu isn't taken for a shortcut" {
  tab = open_small_pond()
  tab.click("Song for the frog")
  tab.press("p")
  expect tab.is_focused("Puddle Hop") and tab.is_visible("Play")
}

test "Space plays and pauses, except on a button" {
  tab = open_small_pond()
  tab.press("space")
  expect tab.is_visible("Pause")
  tab.press_in("Linger", "space")
  expect tab.is_visible("Pause") and outlook(tab).starts_with("Lingering")
  tab.press_in(css(".from-frog .grid"), "space")
  expect tab.is_visible("Play")
}

test "Space plays and pauses after Keep is clicked" {
  tab = open_tab("/")
  tab.click(css("li:nth-child(5) .stage"))
  tab.click("Keep as the new tadpole")
  tab.press("space")
  expect tab.is_visible("Pause")
  tab.press("space")
  expect tab.is_visible("Play")
}

test "Space plays and pauses after any button that disables or removes itself" {
  keep = "Keep as the new tadpole"
  clicks = each<List<Text>>(
    ["Next stage", keep],
    ["Next stage", keep, css(".kept"), "Let it go"],
    ["Next stage", keep, css(".kept"), "Let it go", "Catch it"],
    ["Next stage", keep, "Earlier tunes 1", "Let them go"],
    ["Next stage", "Previous stage"],
    ["Next stage", "Next stage", "Next stage"],
    ["Undo"],
    ["Undo", "Redo"],
  )
  tab = open_small_pond()
  tab.set_frame_rate(4)
  for target in clicks { tab.click(target) }

  wait(1s)
  tab.key_down("space")
  tab.key_repeat("space")
  tab.key_up("space")
  expect tab.is_visible("Pause")
  tab.press("space")
  expect tab.is_visible("Play")
}

test "after Keep is clicked during play, Space pauses, even once there's a stage to keep again" {
  tab = open_small_pond()
  tab.click("Next stage")
  play_slowly(tab)
  tab.click("Keep as the new tadpole")
  wait(2500ms)
  tab.press("space")
  expect tab.is_visible("Play") and caption(tab) == "Two-legged tadpole stage 1 of 2"
}

test "Space on one of the shelf's buttons only presses that" {
  tab = open_small_pond()
  tab.click("Next stage")
  tab.press_in("Keep as the new tadpole", "space")
  expect tab.count(css(".kept")) == 1 and tab.is_visible("Play")
  tab.press_in(css(".kept"), "space")
  expect tab.is_visible("Let it go") and tab.is_visible("Play")
}

test "Space plays after Undo has disabled Off under the focus" {
  tab = open_pond("C#4:8", "C4:8")
  tab.click("Clear the tadpole tune")
  tab.click("Off")
  tab.press("ctrl+z")
  expect tab.is_disabled("Off")
  tab.press("space")
  expect tab.is_visible("Pause")
}

test "P that's held a moment too long doesn't pause again" {
  tab = open_small_pond()
  tab.key_down("p")
  tab.key_repeat("p")
  expect tab.is_visible("Pause")
}

test "a key that turns something on or off does so once, however long it's held" {
  (key, is_on_grid) =
    each(("p", false), ("l", false), ("space", false), ("space", true), ("enter", true))
  tab = open_small_pond()
  if is_on_grid { tab.focus(css(".from-frog .grid")) }
  shown = css(".play, .outlook, .editor .written")
  before = tab.texts(shown)
  tab.key_down(key)
  pressed = tab.texts(shown)
  tab.key_repeat(key)
  expect pressed != before and tab.texts(shown) == pressed
}

test "a key that steps goes on stepping while it's held" {
  tab = open_small_pond()
  tab.key_down(".")
  tab.key_repeat(".")
  expect caption(tab) == "Froglet stage 2 of 3"
}
