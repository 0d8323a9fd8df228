// Page tests of what becomes of a tune when another is put in its place.
import test_tabs { BrowserTab, css, open_tab }
import ./rules/songbook { Song }
import ./sound/speaker { Speaker }
import ./visits { SilentSpeaker, tunes, write_afresh }

with test_tabs, Speaker = SilentSpeaker {}

const cegec = "C4:2 E4:2 G4:2 E4:2 C4:2"

fn keep_stage(tab: BrowserTab, stage: Int) {
  tab.type("Stage", "{stage}")
  tab.click("Keep as the new tadpole")
}

fn choose_song(tab: BrowserTab, role: Str, title: Str) {
  tab.click("Song for the {role}")
  tab.click(test_tabs.role(:option, title))
}

fn bring_back(tab: BrowserTab, place: Int) {
  tab.click("Earlier tunes {place}")
  tab.click("Bring them back")
}

// How many kept creatures there are, and how many earlier tunes.
fn shelf(tab: BrowserTab) -> (Int, Int) { (tab.count(css(".kept")), tab.count(css(".earlier"))) }

test "a tadpole that Keep replaces can be brought back after a reload, with its order" {
  tab = open_tab("/")
  write_afresh(tab, "tadpole", "cegec")
  if each(false, true) { tab.click("Shuffle") }
  listed = tab.texts(css("li .what"))
  keep_stage(tab, 3)
  tab.reload()
  expect shelf(tab) == (1, 1)
  bring_back(tab, 1)
  expect tunes(tab) == "{cegec} > {Song.ode_to_joy.score}" and tab.texts(css("li .what")) == listed
  expect shelf(tab) == (1, 1)
}

test "Keep sets nothing aside when it replaces a song or a kept creature" {
  tab = open_tab("/")
  choose_song(tab, "tadpole", "London Bridge")
  keep_stage(tab, 3)
  keep_stage(tab, 2)
  expect shelf(tab) == (2, 0)
}

test "a song, and Bring them back, each set aside the tune that they replace" {
  tab = open_tab("/")
  write_afresh(tab, "tadpole", "cegec")
  choose_song(tab, "tadpole", "London Bridge")
  expect tab.is_visible("Earlier tunes 1")
  write_afresh(tab, "tadpole", "dfd")
  bring_back(tab, 1)
  tab.reload()
  expect tunes(tab) == "{cegec} > {Song.ode_to_joy.score}" and shelf(tab) == (0, 2)
  bring_back(tab, 2)
  expect tunes(tab) == "D4:2 F4:2 D4:2 > {Song.ode_to_joy.score}" and shelf(tab) == (0, 2)
}
