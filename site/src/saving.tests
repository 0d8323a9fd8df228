// Page tests of undoing, and of what's kept between visits.
import random
import test_tabs { BrowserTab, css, open_tab }
import ./sound/speaker { Speaker }
import ./helpers {
  SilentSpeaker, bring_back, caption, click_cell, grid_named, link_of, listed, open_pond,
  open_small_pond, rows, saved_earlier, saved_pond, share_with_friend, tunes,
}

with test_tabs, Speaker = SilentSpeaker {}

test "writing can be undone and redone, and a reload keeps whichever came last" {
  tab = open_pond("C4:1", "G4:1")
  click_cell(tab, "Frog tune", 1.0, "A4")
  click_cell(tab, "Frog tune", 2.0, "B4")
  tab.click("Undo")
  tab.click("Undo")
  expect tunes(tab) == "C4:1 > G4:1"
  redoes = each(false, true)
  if redoes { tab.click("Redo") }
  tab.reload()
  expect tunes(tab) == if redoes { "C4:1 > G4:1 A4:1" } else { "C4:1 > G4:1" }
}

test "Undo goes back 200 steps, and no further" {
  set_time_limit(5m)
  tab = open_tab("/?tadpole=C4:2&frog=D4:2")
  tab.focus("Swap")
  for _ in 0..201 { tab.press("enter") }
  for _ in 0..199 { tab.press("ctrl+z") }

  tab.click("Undo")
  expect tab.is_disabled("Undo") and listed(tab) == ["Shift D4 down to C4"]
}

test "an order is kept, and a button that changes nothing leaves nothing to undo" {
  tab = open_tab("/")
  tab.click("Smooth")
  expect tab.is_disabled("Undo") and tab.is_disabled("Redo")
  tab.click("Shuffle")
  shuffled = rows(tab)
  tab.reload()
  expect rows(tab) == shuffled
}

test "the longest growth keeps its order through a reload, and a link to another browser" {
  set_time_limit(120s)
  tab = open_pond("G3:1 ".repeat(32), "E5:1 ".repeat(32))
  tab.click("Shuffle")
  shuffled = rows(tab)
  tab.reload()
  expect shuffled.size == 64 and rows(tab) == shuffled

  expect rows(share_with_friend(tab)) == shuffled
}

test "opening a friend's link doesn't lose one's own tunes" {
  tab = open_pond("", "G4:1")
  click_cell(tab, "Tadpole tune", 0.0, "C4")
  tab.visit("/?tadpole=D4:1&frog=E4:1")
  expect tunes(tab) == "D4:1 > E4:1"
  if each(false, true) { tab.click("Undo") } else { tab.visit("/") }
  expect tunes(tab) == "C4:1 > G4:1"
}

// All that can be had back on a later visit, which has nothing to undo.
fn recoverable() -> List<Text> {
  tab = open_tab("/")
  var links: List<Text> = [link_of(tab)]
  for place in 1..=tab.count(css(".earlier")) {
    bring_back(tab, place)
    links.push(link_of(tab))
  }

  links
}

fn open_own_tunes() -> BrowserTab {
  tab = open_pond("A4:2 G4:2", "G4:2 F4:2", order: "0 1")
  tab.click("Start to end")
  expect saved_pond(tab) is not none
  tab
}

test "reordering a friend's tunes in another tab doesn't lose one's own" {
  own = link_of(open_own_tunes())
  visitor = open_small_pond()
  visitor.click("Start to end")
  changed = link_of(visitor)
  expect recoverable() == [changed, own]
}

type Move = compose | open_link | open_broken_link | swap | undo | redo | reload

// One tab composes while a second roams. The second only changes tunes that aren't the composer's,
// so nobody ever asks for those to be replaced.
fn expect_own_tunes_to_outlast(moves: [Move]) {
  (home, visitor) = (open_own_tunes(), open_small_pond())
  var own = link_of(home), own_recipe = saved_pond(home)
  for move in moves {
    match move {
      :compose => {
        home.press_in(grid_named("Frog tune"), "e")
        own = link_of(home)
        own_recipe = saved_pond(home)
      }
      :open_link => visitor.visit("/?tadpole=B4:1&frog=D5:1")
      :open_broken_link => visitor.visit("/?tadpole=croak")
      :swap => if link_of(visitor) != own { visitor.click("Swap") }
      :undo => visitor.press("ctrl+z")
      :redo => visitor.press("ctrl+shift+z")
      :reload => visitor.reload()
    }

    expect own_recipe is some(recipe)
      and (saved_pond(visitor) == recipe or saved_earlier(visitor).has(recipe))
  }

  expect recoverable().has(own)
}

test "whatever is done with a link, one's own tunes and order can be had back" {
  set_time_limit(120s)
  var dice = random.new(each(1, 2, 3))
  expect_own_tunes_to_outlast(List.filled_by(30, _ => Move.all[dice.below(Move.all.size)]))
}

test "one's own tunes outlast a link that's redone, left open or broken" {
  set_time_limit(120s)
  moves = each<List<Move>>([:undo, :redo], [:compose, :swap], [:open_broken_link, :compose, :swap])
  expect_own_tunes_to_outlast(moves)
}

test "nothing is set aside by changing one's own tunes, or a link's when there are none" {
  tab = open_small_pond()
  for button in ["Undo", "Redo", "Swap", "Undo", "Redo", "Start to end"] { tab.click(button) }

  tab.reload()
  tab.click("Swap")
  expect tab.count(css(".earlier")) == 0
}

test "tunes that are set aside are announced, and can be let go and caught again" {
  own = link_of(open_own_tunes())
  tab = open_small_pond()
  tab.click("Swap")
  expect tab.is_visible("The tunes that you had before are kept under the pool.")
  tab.click("Earlier tunes 1")
  tab.click("Let them go")
  expect tab.count(css(".earlier")) == 0
  tab.click("Catch them")
  changed = link_of(tab)
  expect recoverable() == [changed, own]
}

test "tunes that another tab saves at the same moment aren't lost" {
  tab = if each(false, true) { open_own_tunes() } else { open_small_pond() }
  tab.store(:local, "pond", `{"tadpole": "C4:1", "frog": "D4:1", "order": "0"}`, is_heard: false)
  tab.click("Swap")
  links = recoverable()
  expect links.last()?.ends_with("?tadpole=C4:1&frog=D4:1&order=0") == true
}

test "with no room to set one's own tunes aside, a link's aren't saved until there is" {
  own = link_of(open_own_tunes())
  tab = open_small_pond()
  tab.set_storage_full(true)
  tab.click("Swap")
  tab.set_storage_full(false)
  if each(false, true) {
    expect recoverable() == [own]
  } else {
    tab.click("Swap")
    changed = link_of(tab)
    expect recoverable() == [changed, own]
  }
}

test "another tab's work is shown, and can't be undone from this one" {
  tab = open_tab("/")
  tab.click("Shuffle")
  tab.type("Stage", "9")
  tab.store(:local, "pond", `{"tadpole": "C4:1", "frog": "D4:1"}`)
  expect caption(tab) == "Tadpole stage 0 of 1" and tab.is_disabled("Undo")
}

test "another tab's work doesn't replace the tunes of an open link" {
  tab = open_pond("D4:1", "E4:1")
  tab.store(:local, "pond", `{"tadpole": "C4:1", "frog": "D4:1"}`)
  expect tunes(tab) == "D4:1 > E4:1"
}

test "saved tunes that are damaged give way to the usual ones" {
  tab = open_tab("/")
  tab.store(:local, "pond", each("croak", `{"tadpole": "C4:0", "frog": ""}`))
  tab.reload()
  expect caption(tab) == "Tadpole stage 0 of 12"
}
