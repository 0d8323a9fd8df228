// Page tests of what becomes of a tune when another is put in its place.
import json
import test_tabs { BrowserTab, css, open_tab }
import ./rules/recipe { Recipe }
import ./rules/songbook { Song }
import ./sound/speaker { Speaker }
import ./state/jar { Kept }
import ./helpers {
  SilentSpeaker, bring_back, choose_song, keep_stage, open_pond, rows, saved_earlier, saved_pond,
  tunes, write_afresh,
}

with test_tabs, Speaker = SilentSpeaker {}

const announcement = "The tunes that you had before are kept under the pool."
const cegec = "C4:2 E4:2 G4:2 E4:2 C4:2"

// How many kept creatures there are, and how many earlier tunes.
fn shelf(tab: BrowserTab) -> (Int, Int) { (tab.count(css(".kept")), tab.count(css(".earlier"))) }

test "a tadpole that Keep replaces can be brought back after a reload, with its order" {
  tab = open_tab("/")
  write_afresh(tab, "tadpole", "cegec")
  if each(false, true) { tab.click("Shuffle") }
  before = rows(tab)
  keep_stage(tab, 3)
  tab.reload()
  expect shelf(tab) == (1, 1)
  bring_back(tab, 1)
  expect tunes(tab) == "{cegec} > {Song.ode_to_joy.score}" and rows(tab) == before
  expect shelf(tab) == (1, 1)
}

test "Keep sets nothing aside when it replaces a song or a kept creature" {
  tab = open_tab("/")
  choose_song(tab, "tadpole", "London Bridge")
  keep_stage(tab, 3)
  keep_stage(tab, 2)
  expect shelf(tab) == (2, 0)
}

test "a song, and Bring them back, each set aside the tune that they replace" {
  tab = open_tab("/")
  write_afresh(tab, "tadpole", "cegec")
  choose_song(tab, "tadpole", "London Bridge")
  expect tab.is_visible("Earlier tunes 1")
  write_afresh(tab, "tadpole", "dfd")
  bring_back(tab, 1)
  tab.reload()
  expect tunes(tab) == "{cegec} > {Song.ode_to_joy.score}" and shelf(tab) == (0, 2)
  bring_back(tab, 2)
  expect tunes(tab) == "D4:2 F4:2 D4:2 > {Song.ode_to_joy.score}" and shelf(tab) == (0, 2)
}

type Way = keep | song | creature | bring_back

// Keep only ever replaces the tadpole.
const ways: List<(Way, Text)> = [
  (Way.keep, "tadpole"), (Way.song, "tadpole"), (Way.song, "frog"), (Way.creature, "tadpole"),
  (Way.creature, "frog"), (Way.bring_back, "tadpole"), (Way.bring_back, "frog"),
]

// The creature and the earlier tunes that it uses are the first on the shelf.
fn replace_by(tab: BrowserTab, way: Way, role: Str) {
  match way {
    :keep => keep_stage(tab, 1)
    :song => choose_song(tab, role, "Puddle Hop")
    :creature => {
      tab.click("Frog that sings A4")
      tab.click("Use as the {role}")
    }
    :bring_back => bring_back(tab, 1)
  }
}

// Where else the tune that's replaced can be found, if anywhere.
table Elsewhere   | is_safe: Bool {
  nowhere         | false
  empty           | true
  songbook        | true
  other_grid      | true
  jar             | true
  earlier_tadpole | true
  earlier_frog    | true
  damaged_earlier | false
  with_new_rhythm | false
}

fn pair(role: Str, score: Str, other_score: Str) -> Recipe {
  (tadpole, frog) = if role == "tadpole" { (score, other_score) } else { (other_score, score) }
  Recipe { tadpole, frog }
}

// Saves a pond and a shelf, as another tab would, and returns the pond.
fn lay_out(tab: BrowserTab, role: Str, elsewhere: Elsewhere) -> Recipe {
  score = match elsewhere {
    :empty => ""
    :songbook => Song.old_macdonald.score
    else => cegec
  }

  other_score = if elsewhere == :other_grid { score } else { Song.frogspawn.score }
  var creatures: List<Kept> = [Kept { score: "A4:1", maturity: 1.0 }]
  var earlier: List<Recipe> = [pair(role, "B4:1", other_score)]
  match elsewhere {
    :jar => creatures.push(Kept { score, maturity: 0.5 })
    :earlier_tadpole => earlier.push(pair("tadpole", score, "D5:1"))
    :earlier_frog => earlier.push(pair("frog", score, "D5:1"))
    :damaged_earlier => earlier.push(pair(role, score, "croak"))
    :with_new_rhythm => creatures.push(Kept { score: "-:1 {score}", maturity: 0.5 })
    else => {}
  }

  pond = Recipe.for_growth(pair(role, score, other_score).grow() else panic("those are tunes"))
  tab.store(:local, "jar", json.encode(creatures))
  tab.store(:local, "earlier", json.encode(earlier))
  tab.store(:local, "pond", json.encode(pond))
  pond
}

test "whatever replaces a tune, the old pair is set aside just when that tune is nowhere else" {
  set_time_limit(120s)
  (way, role) = each(ways)
  tab = open_tab("/")
  for elsewhere in Elsewhere.all {
    // Two tunes that are the same have no stage to keep.
    if way == :keep and elsewhere == :other_grid { continue }
    pond = lay_out(tab, role, elsewhere)
    var expected = saved_earlier(tab)
    if not elsewhere.is_safe { expected.push(pond) }
    replace_by(tab, way, role)
    expect saved_pond(tab) != pond
    expect (elsewhere, saved_earlier(tab)) == (elsewhere, expected)
  }
}

test "with no room to set a tune aside, nothing replaces it until there is" {
  (way, role) = each(ways)
  tab = open_tab("/")
  pond = lay_out(tab, role, :nowhere)
  tab.set_storage_full(true)

  // After the first try the shelf shows the tunes, though they aren't saved.
  for _ in 0..2 { replace_by(tab, way, role) }

  expect tab.texts(css(".editor.from-{role} .written")).join("") == "CEGEC"
  expect not tab.is_visible(announcement)
  tab.set_storage_full(false)
  replace_by(tab, way, role)
  expect saved_pond(tab) != pond and saved_earlier(tab).has(pond)
}

test "a creature that couldn't be saved is no place for a tune" {
  tab = open_tab("/")
  tab.set_storage_full(true)
  keep_stage(tab, 3)
  kept = tunes(tab)
  tab.set_storage_full(false)
  choose_song(tab, "tadpole", "Frogspawn")
  expect saved_earlier(tab).any(recipe => "{recipe.tadpole} > {recipe.frog}" == kept)
}

test "a tune that another tab lets go at the same moment is no longer somewhere else" {
  (elsewhere, key) = each((Elsewhere.jar, "jar"), (Elsewhere.earlier_frog, "earlier"))
  tab = open_tab("/")
  pond = lay_out(tab, "tadpole", elsewhere)
  tab.store(:local, key, "[]", is_heard: false)
  choose_song(tab, "tadpole", "Puddle Hop")
  expect saved_earlier(tab).has(pond)
}

test "a link's tunes are set aside like any others, as are one's own, with one announcement" {
  tab = open_tab("/")
  has_own = each(false, true)
  if has_own { write_afresh(tab, "tadpole", "dfd") }
  tab.visit("/?tadpole=A4:1&frog=B4:1")
  choose_song(tab, "frog", "Frogspawn")
  expect tab.count(css(".toast")) == 1 and tab.is_visible(announcement)
  expect saved_earlier(tab).map(recipe => recipe.tadpole).join(", ")
    == if has_own { "A4:1, D4:2 F4:2 D4:2" } else { "A4:1" }
}

test "Undo leaves earlier tunes on the shelf, and doing it again makes no twin" {
  tab = open_pond(cegec, "G4:1")
  choose_song(tab, "tadpole", "Frogspawn")
  tab.click("Undo")
  expect tunes(tab) == "{cegec} > G4:1" and shelf(tab) == (0, 1)
  tab.click("Redo")
  tab.click("Undo")
  choose_song(tab, "frog", "Frogspawn")
  expect shelf(tab) == (0, 1)
}

test "Clear, Swap and editing set nothing aside" {
  tab = open_pond(cegec, "G4:1")
  tab.click("Swap")
  write_afresh(tab, "frog", "dfd")
  tab.press("backspace")
  expect tunes(tab) == "G4:1 > D4:2 F4:2" and shelf(tab) == (0, 0)
}
