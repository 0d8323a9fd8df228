// Page tests of keeping a halfway creature.
import test_tabs { BrowserTab, css }
import ./helpers { caption, keep_stage, open_pond, open_small_pond, pool_notes, rows, tunes }

with test_tabs

const first_kept = "Two-legged tadpole that sings C4 D4"

test "a kept stage becomes the tadpole, and the rest of the changes keep their order" {
  tab = open_pond("C4:2 D4:2 E4:2", "D4:2 E4:2 F4:2", order: each("1 0 2", "1 2 0"))
  before = rows(tab)
  keep_stage(tab, 1)
  expect tunes(tab) == "C4:2 E4:2 E4:2 > D4:2 E4:2 F4:2"
  expect caption(tab) == "Tadpole stage 0 of 2" and rows(tab) == before[1..]
  expect tab.is_disabled("Keep as the new tadpole")
}

test "Undo goes back to the stage that was kept, and keeping it again makes no twin" {
  tab = open_small_pond()
  keep_stage(tab, 1)
  tab.click("Undo")
  expect caption(tab) == "Two-legged tadpole stage 1 of 3" and pool_notes(tab) == "C4 D4"
  tab.click("Keep as the new tadpole")
  expect tab.count(css(".kept")) == 1
}

test "a kept creature can be used as either tune on a later visit" {
  tab = open_small_pond()
  keep_stage(tab, 1)
  tab.visit("/?tadpole=A4:1&frog=B4:1")
  (role, expected) = each(("tadpole", "C4:2 D4:2 > B4:1"), ("frog", "A4:1 > C4:2 D4:2"))
  tab.click(first_kept)
  tab.click("Use as the {role}")
  expect tunes(tab) == expected
}

test "a kept creature still has its rests and its last bar after a reload" {
  tab = open_pond("-:3 G3:11 -:17 E5:1", "-:3 A3:11 -:17 D5:1", order: "0 1")
  keep_stage(tab, 1)
  tab.reload()
  tab.click(css(".kept"))
  tab.click("Use as the frog")
  expect tunes(tab) == "-:3 G3:11 -:17 D5:1 > -:3 G3:11 -:17 D5:1"
}

test "a creature that's let go by mistake can be caught again" {
  tab = open_small_pond()
  keep_stage(tab, 1)
  tab.click(first_kept)
  tab.click("Let it go")
  expect not tab.is_visible(first_kept)
  tab.click("Catch it")
  expect tab.is_visible(first_kept)
}

test "two tabs fill one jar, and letting a creature go leaves another of the same age" {
  (tab, other_tab) = (open_small_pond(), open_small_pond())
  second_kept = "Two-legged tadpole that sings C4 E4 E5"
  other_tab.click("Start to end")
  keep_stage(other_tab, 1)
  keep_stage(tab, 1)
  expect [tab, other_tab].all(one => one.is_visible(first_kept) and one.is_visible(second_kept))

  tab.click(first_kept)
  tab.click("Let it go")
  expect [tab, other_tab].all(one => not one.is_visible(first_kept) and one.is_visible(second_kept))
}

test "a creature that another tab keeps at the same moment isn't lost" {
  tab = open_small_pond()
  tab.store(:local, "jar", `[{"score": "A4:1", "maturity": 1}]`, is_heard: false)
  keep_stage(tab, 1)
  tab.reload()
  expect tab.is_visible("Frog that sings A4") and tab.is_visible(first_kept)
}

test "a damaged creature doesn't hide the others" {
  tab = open_small_pond()
  tab.store(:local, "jar", `[{"score": "C4:0", "maturity": 1}, {"score": "A4:1", "maturity": 1}]`)
  expect tab.count(css(".kept")) == 1 and tab.is_visible("Frog that sings A4")
}
