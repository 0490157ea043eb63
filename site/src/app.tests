import test_tabs { css, open_tab }

with test_tabs

test "turning a side to the knife takes a move, and shaving it doesn't take another" {
  tab = open_tab("/")
  expect tab.texts(css(".score dd")) == ["0", "2"]
  tab.click("Turn to C")
  tab.click("Shave C")
  expect tab.texts(css(".score dd")) == ["1", "2"]
}
