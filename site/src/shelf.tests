import test_tabs { BrowserTab, css }
import ./helpers { at_knife, choose, moves_made, open_game, play, said, served, title }

with test_tabs

test "each cone goes on with its own game, and Undo takes back every step of it" {
  set_time_limit(120s)
  tab = open_game()
  play(tab, "C/ E")
  choose(tab, "Today's special")
  play(tab, "B")
  choose(tab, "1. First cut")
  expect moves_made(tab) == "2" and said(tab) == "Side E is just what Otto ordered. Shave it!"
  for knife in ["C", "C", "A"] {
    tab.click("Undo")
    expect at_knife(tab) == knife
  }

  expect served(tab).is_empty() and tab.is_disabled("Undo")
  choose(tab, "Today's special")
  expect moves_made(tab) == "1" and at_knife(tab) == "B"
}

test "Next cone goes on with a kept game, and a cone that was won starts afresh" {
  tab = open_game()
  choose(tab, "2. The far side")
  play(tab, "D E")
  choose(tab, "1. First cut")
  play(tab, "C/ E/")
  tab.click("Next cone")
  expect moves_made(tab) == "2" and at_knife(tab) == "E"
  choose(tab, "1. First cut")
  expect moves_made(tab) == "0" and tab.is_disabled("Undo")
}

test "picking the open cone only closes the menu, and picking another ends the chance to undo" {
  tab = open_game()
  play(tab, "C/")
  tab.click("Start over")
  tab.click("Hint")
  choose(tab, "1. First cut")
  expect tab.count(css("dialog")) == 0 and said(tab).starts_with("Turn to C.")
  expect tab.is_enabled("Undo")
  choose(tab, "2. The far side")
  choose(tab, "1. First cut")
  expect moves_made(tab) == "0" and tab.is_disabled("Undo")
}

test "with storage full, play goes on, and an older position never comes back" {
  set_time_limit(120s)
  tab = open_game()
  play(tab, "B")
  tab.set_storage_full(true)
  play(tab, "C/")
  choose(tab, "2. The far side")
  choose(tab, "1. First cut")
  expect moves_made(tab) == "2" and served(tab) == ["Mira"]
  is_room_made = each(false, true)
  tab.set_storage_full(not is_room_made)
  play(tab, "E")
  tab.reload()
  expect moves_made(tab) == if is_room_made { "3" } else { "0" }
}
