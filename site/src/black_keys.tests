// Page tests of the Black keys control, and of the rows and names that it gives.
import test_tabs { BrowserTab, css, open_tab, wait }
import ./sound/speaker { Speaker }
import ./helpers {
  SilentSpeaker, black_keys, bring_back, caption, choose_song, click_cell, grid_named, grid_pitches,
  heard, keep_stage, listed, open_pond, open_small_pond, outlook, play_slowly, point_at_cell,
  pool_notes, tunes, write_afresh,
}

with test_tabs, Speaker = SilentSpeaker {}

test "a fresh page is Off, and each choice gives both grids its rows" {
  tab = open_tab("/")
  expect black_keys(tab) == "Off"
  for (choice, black_rows) in [("Sharps", 9), ("Flats", 9), ("Off", 0)] {
    tab.click(choice)
    expect black_keys(tab) == choice
    for role in ["tadpole", "frog"] {
      expect tab.texts(css(".from-{role} .pitch-row")).reversed().join(" ") == grid_pitches(choice)
      expect tab.count(css(".from-{role} .black")) == black_rows
      expect tab.texts(css(".from-{role} .tonic")) == ["C4", "C5"]
    }
  }
}

test "a click in each of the 22 rows writes its key there, and sounds it" {
  set_time_limit(120s)
  tab = open_pond("", "")
  tab.click("Flats")
  for step, name in grid_pitches("Flats").words().list() {
    click_cell(tab, "Frog tune", F64(step), name)
    expect tab.texts(css(".from-frog .written:has(.body[y='{1 + 19 * step}'])"))
      == [name.first_bytes(name.size - 1)]
  }

  expect heard() == grid_pitches("Sharps")
  expect tunes(tab) == " > {grid_pitches("Flats").replace("♭", "b").replace(" ", ":1 ")}:1"
}

test "a note is dragged to a black row, stretched and erased there" {
  tab = open_pond("C4:2", "G4:1")
  tab.click("Sharps")
  for (from, pitch, to, expected) in [
    (1.0, "C4", 3.0, "-:2 C#4:2"), (3.6, "C♯4", 6.0, "-:2 C#4:5"),
  ] {
    point_at_cell(tab, "Tadpole tune", from, pitch)
    tab.pointer_down()
    point_at_cell(tab, "Tadpole tune", to, "C♯4")
    tab.pointer_up()
    expect tunes(tab) == "{expected} > G4:1" and tab.is_disabled("Off")
  }

  click_cell(tab, "Tadpole tune", 4.0, "C♯4")
  expect tunes(tab) == " > G4:1" and tab.is_enabled("Off") and black_keys(tab) == "Sharps"
}

test "the choice names the black keys everywhere" {
  tab = open_pond("C#4:2 F#4:2", "C#4:2 G#4:2")
  tab.store(:local, "jar", `[{"score": "C#4:1", "maturity": 1}]`)
  tab.store(:local, "earlier", `[{"tadpole": "F#4:1", "frog": "G#4:1"}]`)
  for (choice, c, f, g) in [("Flats", "D♭", "G♭", "A♭"), ("Sharps", "C♯", "F♯", "G♯")] {
    tab.click(choice)
    shift = "Shift {f}4 up to {g}4"
    expect listed(tab) == [shift] and outlook(tab) == "Next: {shift} (bar 1, beat 2)"
    expect tab.is_visible("Move {shift}, bar 1, beat 2")
    expect pool_notes(tab) == "{c}4 {f}4" and tab.texts(css(".pool .note")) == [c, f]
    expect tab.texts(css(".written")) == [c, f, c, g]
    expect tab.is_visible("Frog that sings {c}4")
    expect tab.attribute(css(".earlier"), "data-tip") == "From {f}4 to {g}4"
    expect tunes(tab) == "{c}4:2 {f}4:2 > {c}4:2 {g}4:2".replace("♯", "#").replace("♭", "b")
  }
}

test "Off moves each cursor on a black row to the white key below, where it stays" {
  tab = open_pond("", "")
  tab.click("Flats")
  tab.press_in(grid_named("Tadpole tune"), "up")
  tab.press_in(grid_named("Frog tune"), "down")
  tab.press("down")
  tab.click("Off")
  if each(false, true) { tab.click("Sharps") }
  for grid in ["Tadpole tune", "Frog tune"] { tab.press_in(grid_named(grid), "enter") }

  expect tunes(tab) == "C4:1 > A3:1"
}

test "choosing doesn't disturb playing, and is no step for Undo" {
  tab = open_small_pond()
  tab.click("Next stage")
  play_slowly(tab)
  hushes = Speaker.hush.calls.size
  for choice in ["Sharps", "Flats", "Off", "Flats"] {
    wait(600ms)
    tab.click(choice)
  }

  wait(1500ms)
  expect heard() == "C4 D4 " + "C4 E4" and caption(tab) == "Froglet stage 2 of 3"
  expect Speaker.hush.calls.size == hushes
  tab.click("Undo")
  expect caption(tab) == "Tadpole stage 0 of 12" and tab.is_disabled("Undo")
  expect black_keys(tab) == "Flats"
}

test "an old link opens as it did, and choosing changes none of its list" {
  tab = open_tab("/?tadpole=-:2+E4:2&frog=D4:2+-:2+F4:2&order=1+0")
  expect black_keys(tab) == "Off"
  if each(false, true) { tab.click("Flats") }
  expect listed(tab) == ["Add F4 for 1 beat", "Shift E4 down to D4, 1 beat earlier"]
  expect tab.is_visible("Roughness 70")
}

test "a shift goes as far as seven semitones" {
  expect listed(open_tab("/?tadpole=B3:8&frog=F%234:8")) == ["Shift B3 up to F♯4"]
  expect listed(open_tab("/?tadpole=C4:8&frog=G%234:8")) == ["Remove C4", "Add G♯4 for 4 beats"]
}

test "a link's first black key decides between Sharps and Flats, reading the tadpole first" {
  (tadpole, frog, expected) = each(
    ("B4:1 Db4:1 F#4:1", "F#4:1", "Flats"),
    ("-:9 F#4:1 Db4:1", "Db4:1", "Sharps"),
    ("B4:1", "Db4:1 F#4:1", "Flats"),
    ("", "F#4:1", "Sharps"),
  )
  tab = open_pond(tadpole, frog)
  expect black_keys(tab) == expected and tab.is_disabled("Off")
}

test "a song with black keys moves the choice only from Off, and nothing moves it back" {
  (before, song, after) = each(
    ("Off", "Twinkle in Minor", "Flats"),
    ("Off", "Für Elise", "Sharps"),
    ("Sharps", "Twinkle in Minor", "Sharps"),
    ("Flats", "Für Elise", "Flats"),
  )
  tab = open_tab("/")
  tab.click(before)
  choose_song(tab, "tadpole", song)
  expect black_keys(tab) == after and tab.is_visible(song) and tab.is_disabled("Off")
  tab.click("Undo")
  expect black_keys(tab) == after and tab.is_enabled("Off")
}

test "Für Elise is sung as it's written" {
  tab = open_tab("/")
  choose_song(tab, "frog", "Für Elise")
  expect tunes(tab).ends_with(
    "> E5:1 D#5:1 E5:1 D#5:1 E5:1 B4:1 D5:1 C5:1 A4:3 C4:1 E4:1 A4:1 B4:3 E4:1 G#4:1 B4:1 C5:4"
  )
  tab.set_frame_rate(1)
  tab.click("Hear the frog tune")
  wait(6s)
  expect heard() == "E5 D♯5 E5 D♯5 E5 B4 D5 C5 A4 C4 E4 A4 B4 E4 G♯4 B4 C5"
}

type Route = undo | redo | creature | earlier_tunes | other_tab

test "a black key that comes by any other route goes to Sharps, however it was spelled" {
  route = each(Route.all)
  flat_pair = `{"tadpole": "C4:1", "frog": "Eb4:1"}`
  tab = open_tab("/")
  tab.store(:local, "jar", `[{"score": "Eb4:1", "maturity": 1}]`)
  tab.store(:local, "earlier", "[{flat_pair}]")
  choose_song(tab, "frog", "Twinkle in Minor")
  tab.click(if route == :undo { "Clear the frog tune" } else { "Undo" })
  tab.click("Off")
  expect black_keys(tab) == "Off"
  match route {
    :undo => tab.click("Undo")
    :redo => tab.click("Redo")
    :creature => for button in ["Frog that sings D♯4", "Use as the frog"] { tab.click(button) }
    :earlier_tunes => bring_back(tab, 1)
    :other_tab => tab.store(:local, "pond", flat_pair)
  }

  expect black_keys(tab) == "Sharps" and tab.is_disabled("Off")
  expect tab.texts(css(".from-frog .written")).has("D♯")
}

test "a song that can't replace a tune leaves the choice as it was" {
  tab = open_tab("/")
  write_afresh(tab, "frog", "dfd")
  tab.set_storage_full(true)
  choose_song(tab, "frog", "Twinkle in Minor")
  expect tab.texts(css(".from-frog .written")) == ["D", "F", "D"] and black_keys(tab) == "Off"
}

test "a tune that's kept under both spellings is one creature, and is somewhere else" {
  tab = open_pond("C4:2 D4:2", "Db4:2 Eb4:2")
  keep_stage(tab, 2)
  tab.click("Undo")
  tab.click("Sharps")
  keep_stage(tab, 2)
  tab.click("Earlier tunes 1")
  tab.click("Let them go")
  tab.click("Flats")
  for role in ["tadpole", "frog"] { choose_song(tab, role, "Frogspawn") }

  expect tab.count(css(".kept")) == 1 and tab.count(css(".earlier")) == 0
}

test "a song is in the songbook however a link spells it" {
  tab = open_pond("C4:2 C4:2 G4:2 G4:2 G#4:2 Ab4:2 G4:4 F4:2 F4:2 D#4:2 D#4:2 D4:2 D4:2 C4:4", "")
  expect tab.is_visible("Twinkle in Minor") and black_keys(tab) == "Sharps"
  choose_song(tab, "tadpole", "Frogspawn")
  expect tab.count(css(".earlier")) == 0
}

test "earlier tunes keep their black keys, and are the same under either spelling" {
  tab = open_pond("Db4:2 D4:2", "Bb4:2")
  choose_song(tab, "frog", "Frogspawn")
  tab.click("Undo")
  tab.click("Sharps")
  choose_song(tab, "tadpole", "Frogspawn")
  tab.reload()
  bring_back(tab, 1)
  expect tunes(tab) == "C#4:2 D4:2 > A#4:2" and tab.count(css(".earlier")) == 1
}

test "on a phone and a laptop, the rows keep their height, and every name fits its place" {
  set_time_limit(120s)
  tab = open_pond("", "")
  tab.resize(each(390, 1280), 800)
  row_height = tab.bounding_boxes(css(".pitch-row rect"))[0].height
  tab.visit("/?tadpole=G%233:1+A%233:1+C%234:1+D%234:1+F%234:1+G%234:2&frog=")
  for choice in ["Sharps", "Flats"] {
    tab.click(choice)
    expect not tab.overflows_horizontally(css("html"))
    expect tab.bounding_boxes(css(".pitch-row rect"))
      .all(row => (row.height - row_height).abs() < 0.1)
    frame = tab.bounding_box(css(".from-tadpole .scroller"))
    expect tab.bounding_boxes(css(".from-tadpole .pitch-row text")).all(name => name.x >= frame.x)
    names = tab.bounding_boxes(css(".written .letter"))
    expect names.size == 6
    for at, note in tab.bounding_boxes(css(".written .body")) {
      expect note.x <= names[at].x and names[at].x + names[at].width <= note.x + note.width
    }
  }
}
