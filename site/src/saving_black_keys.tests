// Page tests of what the browser remembers of Black keys.
import test_tabs { css, open_tab, wait }
import ./rules/songbook { Song }
import ./sound/speaker { Speaker, frequency }
import ./helpers {
  SilentSpeaker, black_keys, caption, choose_song, keep_stage, listed, open_pond, places,
  pool_notes, saved_earlier, saved_pond, share_with_friend, tones, tunes,
}

with test_tabs, Speaker = SilentSpeaker {}

test "Twinkle turns minor in flats, and keeps its changes in sharps after a reload" {
  tab = open_tab("/")
  choose_song(tab, "frog", "Twinkle in Minor")
  expect black_keys(tab) == "Flats" and tab.is_disabled("Off")
  expect tab.count(css(".editor.from-frog .from-both")) == 10
  tab.click("Start to end")
  expected_places: List<Text> = ["bar 2, beat 1", "bar 2, beat 2", "bar 3, beat 3", "bar 3, beat 4"]
  expect places(tab) == expected_places
  expect listed(tab)
    == List<Text>.filled(2, "Shift A4 down to A♭4") + List<Text>.filled(2, "Shift E4 down to E♭4")

  tab.set_frame_rate(1)
  tab.type("Stage", "4")
  tab.click("Play")
  wait(6s)
  expect [4, 5, 9, 10].map(at => frequency(tones()[at].pitch).to_fixed(1)).join(" ")
    == "415.3 415.3 311.1 311.1"

  tab.click("Sharps")
  tab.reload()
  expect black_keys(tab) == "Sharps" and places(tab) == expected_places
  expect listed(tab)
    == List<Text>.filled(2, "Shift A4 down to G♯4") + List<Text>.filled(2, "Shift E4 down to D♯4")
}

test "a link with black keys is shared as it's shown, and opening it saves nothing" {
  tab = open_tab("/?tadpole=C%234:2+E4:2&frog=Db4:2+Eb4:2")
  for one in [tab, share_with_friend(tab)] {
    expect black_keys(one) == "Sharps" and one.texts(css(".editor .from-both")) == ["C♯", "C♯"]
    expect listed(one) == ["Shift E4 down to D♯4"] and one.is_visible("Roughness 38½")
    expect one.stored_keys(:local).is_empty()
  }

  tab.visit("/")
  expect tunes(tab) == "{Song.twinkle.score} > {Song.ode_to_joy.score}" and black_keys(tab) == "Off"
}

test "a kept creature keeps its black keys, and brings their rows back after a reload" {
  tab = open_tab("/")
  choose_song(tab, "frog", "Twinkle in Minor")
  tab.click("Start to end")
  keep_stage(tab, 2)
  choose_song(tab, "frog", "Ode to Joy")
  choose_song(tab, "tadpole", "Twinkle, Twinkle")
  expect tab.count(css(".earlier")) == 0
  tab.click("Off")
  tab.reload()
  expect black_keys(tab) == "Off"
  tab.click(css(".kept"))
  tab.click("Use as the tadpole")
  expect black_keys(tab) == "Sharps"
  expect pool_notes(tab) == "C4 C4 G4 G4 G♯4 G♯4 G4 F4 F4 E4 E4 D4 D4 C4"
}

test "a move that it makes by itself is remembered, once the tunes are one's own" {
  tab = open_pond("Db4:1", "C4:1")
  if each(false, true) {
    tab.click("Swap")
  } else {
    tab.visit("/")
    choose_song(tab, "frog", "Twinkle in Minor")
  }

  tab.visit("/")
  expect black_keys(tab) == "Flats"
}

test "Keep saves a link's Flats as the choice, and sets its tunes aside in sharps" {
  tab = open_tab("/?tadpole=Db4:4+D4:4&frog=E4:4+F4:4")
  keep_stage(tab, 1)
  expect caption(tab) == "Tadpole stage 0 of 1" and pool_notes(tab) == "E4 D4"
  expect not tab.address().contains("tadpole") and not tab.address().contains("frog")
  expect tab.stored(:local, "black_keys") == `"flats"`
  expect saved_earlier(tab).map(recipe => recipe.tadpole) == ["C#4:4 D4:4"]
}

test "a remembered choice names a link's black keys, and choosing there doesn't save its tunes" {
  tab = open_pond("C4:1", "D4:1")
  tab.click("Flats")
  tab.visit("/?tadpole=C%234:1&frog=D4:1")
  expect pool_notes(tab) == "D♭4" and saved_pond(tab) is none
}

test "saved black keys get their rows when Off is remembered, but only if they're shown" {
  tab = open_tab("/")
  choose_song(tab, "frog", "Twinkle in Minor")
  tab.visit("/?tadpole=C4:1&frog=D4:1")
  tab.click("Off")
  for (address, expected) in [
    ("/", "Sharps"),
    ("/?tadpole=croak", "Sharps"),
    ("/?tadpole=Db4:1&frog=D4:1", "Flats"),
    ("/?tadpole=C4:1&frog=D4:1", "Off"),
  ] {
    tab.visit(address)
    expect black_keys(tab) == expected
  }

  tab.click("Undo")
  expect black_keys(tab) == "Sharps"
}

test "other tabs follow the choice, but not to Off while they show a black key" {
  (tab, twin, visitor) = (open_tab("/"), open_tab("/"), open_pond("F#4:1", "C4:1"))
  choose_song(tab, "frog", "Twinkle in Minor")
  expect [tab, twin, visitor].all(one => black_keys(one) == "Flats")
  choose_song(twin, "frog", "Frogspawn")
  twin.click("Off")
  expect black_keys(tab) == "Off" and black_keys(visitor) == "Flats"
  visitor.click("Swap")
  expect [tab, twin, visitor].all(one => black_keys(one) == "Flats" and pool_notes(one) == "C4")
}

test "a choice that's made as another tab makes one is the one that's remembered" {
  tab = open_tab("/")
  tab.store(:local, "black_keys", `"flats"`, is_heard: false)
  tab.click("Off")
  tab.reload()
  expect black_keys(tab) == "Off"
}

test "a choice that couldn't be saved still shows, and is saved with the next change" {
  tab = open_tab("/")
  tab.set_storage_full(true)
  tab.click("Flats")
  expect black_keys(tab) == "Flats"
  tab.set_storage_full(false)
  tab.click("Swap")
  tab.reload()
  expect black_keys(tab) == "Flats"
}

test "a damaged choice is Off" {
  tab = open_tab("/")
  tab.store(:local, "black_keys", "croak")
  tab.reload()
  expect black_keys(tab) == "Off"
}
