import test_tabs { css, open_tab }

test "the page opens on a tadpole that's ready to grow" with test_tabs {
  tab = open_tab("/")
  expect tab.texts(css(".pool .note")).join("") == "CCGGAAGFFEEDDC"
}

test "stepping through the stages ends at the frog" with test_tabs {
  tab = open_tab("/")
  expect tab.is_disabled("Previous stage")
  for _ in 0..12 { tab.click("Next stage") }
  expect tab.is_disabled("Next stage")
  expect tab.texts(css(".pool .note")).join("") == "EEFGGFEDCCDEDCC"
  expect tab.texts(css(".caption h2")) == ["Frog stage 12 of 12"]
  tab.type("Stage", "5")
  tab.click("Previous stage")
  expect tab.texts(css(".caption h2")) == ["Two-legged tadpole stage 4 of 12"]
}

test "the creature grows hind legs, then front legs, and loses its tail" with test_tabs {
  tab = open_tab("/")
  (stage, parts) = each((0, [1, 0, 0]), (5, [1, 2, 0]), (9, [1, 2, 2]), (12, [0, 2, 2]))
  tab.type("Stage", "{stage}")
  expect ["tail", "hind-leg", "front-leg"].map(part => Int(tab.count(css(".portrait .{part}"))))
    == parts
}
