// Page tests of the Black keys control, and of the rows and names that it gives.
import test_tabs { BrowserTab, css, open_tab, wait }
import ./sound/speaker { Speaker }
import ./visits {
  SilentSpeaker, black_keys, caption, click_cell, grid_named, heard, open_pond, open_small_pond,
  outlook, play_slowly, point_at_cell, pool_notes, rows_for, tunes,
}

with test_tabs, Speaker = SilentSpeaker {}

fn listed(tab: BrowserTab) -> List<Text> { tab.texts(css("li .what span")) }

test "a fresh page is Off, and each choice gives both grids its rows" {
  tab = open_tab("/")
  expect black_keys(tab) == "Off"
  for (choice, black_rows) in [("Sharps", 9), ("Flats", 9), ("Off", 0)] {
    tab.click(choice)
    expect black_keys(tab) == choice
    for role in ["tadpole", "frog"] {
      expect tab.texts(css(".from-{role} .pitch-row")).reversed().join(" ") == rows_for(choice)
      expect tab.count(css(".from-{role} .black")) == black_rows
      expect tab.texts(css(".from-{role} .tonic")) == ["C4", "C5"]
    }
  }
}

test "a click in each of the 22 rows writes its key there, and sounds it" {
  set_time_limit(120s)
  tab = open_pond("", "")
  tab.click("Flats")
  for step, name in rows_for("Flats").words().list() {
    click_cell(tab, "Frog tune", F64(step), name)
    expect tab.attribute(css(".from-frog .body[x='{25 + 15 * step}']"), "y") == "{1 + 19 * step}"
  }

  expect heard() == rows_for("Sharps")
  expect tunes(tab) == " > {rows_for("Flats").replace("♭", "b").replace(" ", ":1 ")}:1"
}

test "a note is dragged to a black row, stretched and erased there" {
  tab = open_pond("C4:2", "G4:1")
  tab.click("Sharps")
  for (from, pitch, to, expected) in [
    (1.0, "C4", 3.0, "-:2 C#4:2"), (3.6, "C♯4", 6.0, "-:2 C#4:5"),
  ] {
    point_at_cell(tab, "Tadpole tune", from, pitch)
    tab.pointer_down()
    point_at_cell(tab, "Tadpole tune", to, "C♯4")
    tab.pointer_up()
    expect tunes(tab) == "{expected} > G4:1" and tab.is_disabled("Off")
  }

  click_cell(tab, "Tadpole tune", 4.0, "C♯4")
  expect tunes(tab) == " > G4:1" and tab.is_enabled("Off") and black_keys(tab) == "Sharps"
}

test "the choice names the black keys everywhere" {
  tab = open_pond("C#4:2 F#4:2", "C#4:2 G#4:2")
  tab.store(:local, "jar", `[{"score": "C#4:1", "maturity": 1}]`)
  tab.store(:local, "earlier", `[{"tadpole": "F#4:1", "frog": "G#4:1"}]`)
  for (choice, c, f, g) in [("Flats", "D♭", "G♭", "A♭"), ("Sharps", "C♯", "F♯", "G♯")] {
    tab.click(choice)
    shift = "Shift {f}4 up to {g}4"
    expect listed(tab) == [shift] and outlook(tab) == "Next: {shift} (bar 1, beat 2)"
    expect tab.is_visible("Move {shift}, bar 1, beat 2")
    expect pool_notes(tab) == "{c}4 {f}4" and tab.texts(css(".pool .note")) == [c, f]
    expect tab.texts(css(".written")) == [c, f, c, g]
    expect tab.is_visible("Frog that sings {c}4")
    expect tab.attribute(css(".earlier"), "data-tip") == "From {f}4 to {g}4"
    expect tunes(tab) == "{c}4:2 {f}4:2 > {c}4:2 {g}4:2".replace("♯", "#").replace("♭", "b")
  }
}

test "Off moves each cursor on a black row to the white key below, where it stays" {
  tab = open_pond("", "")
  tab.click("Flats")
  tab.press_in(grid_named("Tadpole tune"), "up")
  tab.press_in(grid_named("Frog tune"), "down")
  tab.press("down")
  tab.click("Off")
  if each(false, true) { tab.click("Sharps") }
  for grid in ["Tadpole tune", "Frog tune"] { tab.press_in(grid_named(grid), "enter") }

  expect tunes(tab) == "C4:1 > A3:1"
}

test "choosing doesn't disturb playing, and is no step for Undo" {
  tab = open_small_pond()
  tab.click("Next stage")
  play_slowly(tab)
  hushes = Speaker.hush.calls.size
  for choice in ["Sharps", "Flats", "Off", "Flats"] {
    wait(600ms)
    tab.click(choice)
  }

  wait(1500ms)
  expect heard() == "C4 D4 " + "C4 E4" and caption(tab) == "Froglet stage 2 of 3"
  expect Speaker.hush.calls.size == hushes
  tab.click("Undo")
  expect caption(tab) == "Tadpole stage 0 of 12" and tab.is_disabled("Undo")
  expect black_keys(tab) == "Flats"
}

test "an old link opens as it did, and choosing changes none of its list" {
  tab = open_tab("/?tadpole=-:2+E4:2&frog=D4:2+-:2+F4:2&order=1+0")
  expect black_keys(tab) == "Off"
  if each(false, true) { tab.click("Flats") }
  expect listed(tab) == ["Add F4 for 1 beat", "Shift E4 down to D4, 1 beat earlier"]
  expect tab.is_visible("Roughness 70")
}
