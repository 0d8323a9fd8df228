// Page tests of the page as a whole. Those of each part are in the files beside this one.
import test_tabs { css, open_tab }

with test_tabs

test "the page opens on a tadpole that's ready to grow" {
  tab = open_tab("/")
  expect tab.texts(css(".pool .note")).join("") == "CCGGAAGFFEEDDC"
}

test "the page fits a phone, a tablet and a laptop" {
  tab = open_tab("/")
  tab.resize(each(320, 820, 1280), 720)
  expect not tab.overflows_horizontally(css("html"))
  play = tab.bounding_box("Play")
  tab.type("Stage", "5")
  expect tab.bounding_box("Play") == play and play.y + play.height < 720.0
}

test "nothing that's clicked or typed at random breaks the page" {
  set_time_limit(120s)
  tab = open_tab("/")
  tab.set_frame_rate(4)
  tab.run_random_steps(120)
}
