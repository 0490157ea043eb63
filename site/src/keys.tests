import test_tabs { css, role, wait }
import ./helpers { moves_and_par, moves_made, open_game, said, served }

with test_tabs

test "a level can be won from the keyboard" {
  tab = open_game()
  for key in ["c", "c", "e", "s"] { tab.press(key) }
  expect said(tab) == "Everyone is served."
  wait(1s)
  tab.press("enter")
  expect moves_and_par(tab) == ["0", "4"]
  tab.press("b")
  expect moves_and_par(tab) == ["1", "4"]
}

test "the keys for Undo, Start over, Hint and Menu do what the help says" {
  tab = open_game()
  for key in ["c", "s", "z"] { tab.press(key) }
  expect served(tab).is_empty() and moves_made(tab) == "1"
  tab.press("r")
  tab.press("h")
  expect moves_made(tab) == "0" and said(tab).starts_with("Turn to C.")
  tab.press("m")
  expect tab.is_visible(role(:dialog, "Menu"))
}

test "holding a side's key turns to it, and doesn't shave it" {
  tab = open_game()
  tab.key_down("c")
  tab.key_repeat("c")
  tab.key_up("c")
  expect moves_made(tab) == "1" and served(tab).is_empty()
}

test "a letter that this cone doesn't have does nothing, and nor does the browser's Copy" {
  tab = open_game()
  for key in ["g", "ctrl+c"] { tab.press(key) }
  expect moves_made(tab) == "0"
}

test "keys don't reach the game while the help is open" {
  tab = open_game()
  tab.press("?")
  expect tab.is_visible(role(:dialog, "How to play"))
  tab.press("c")
  tab.click("Close")
  expect tab.count(css("dialog")) == 0 and moves_made(tab) == "0"
}
