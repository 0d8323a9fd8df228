// Page tests of copying and opening a link. saving.tests has what a link does to saved tunes.
import test_tabs { open_tab }
import ./helpers { black_keys, caption, link_of, listed, open_pond, pool_notes }

with test_tabs

test "README.md's example lists its three changes, and each stage has the notes that it gives" {
  tab = open_tab("/?tadpole=C4:2+D4:2+E5:4&frog=C4:2+E4:2+-:2+G3:2")
  expect listed(tab) == ["Remove E5", "Shift D4 up to E4", "Add G3 for 1 beat"]
  for stage, notes in ["C4 D4 E5", "C4 D4", "C4 E4", "C4 E4 G3"] {
    tab.type("Stage", "{stage}")
    expect pool_notes(tab) == notes
  }
}

test "the link that's copied has both tunes and their order" {
  tab = open_pond("C4:2 D4:2", "E4:2 F4:2", order: each("0 1", "1 0"))
  expect link_of(tab).ends_with(tab.address())
}

test "a broken link says so, and leaves the usual tunes" {
  tab = open_tab(each("/?tadpole=C4:0&frog=D4:2", "/?tadpole=C4:2"))
  expect tab.is_visible("The tunes in that link couldn't be read.")
  expect caption(tab) == "Tadpole stage 0 of 12"
}

test "a link with a key that doesn't exist, or is out of range, can't be read" {
  tab = open_tab(
    each("/?tadpole=E%234:8&frog=C4:8", "/?tadpole=Gb3:8&frog=C4:8", "/?tadpole=Db4:8&frog=Cb4:8")
  )
  expect tab.is_visible("The tunes in that link couldn't be read.")
  expect caption(tab) == "Tadpole stage 0 of 12" and black_keys(tab) == "Off"
}
