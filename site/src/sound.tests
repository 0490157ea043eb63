import test_tabs
import ./helpers { open_game, play, said }

with test_tabs

test "the sound stays off after a reload, and the game plays without it" {
  tab = open_game()
  expect tab.attribute("Sound", "aria-pressed") == "true"
  tab.click("Sound")
  tab.reload()
  expect tab.attribute("Sound", "aria-pressed") == "false"
  play(tab, "C/ E/")
  expect said(tab) == "Everyone is served."
}
