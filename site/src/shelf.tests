import test_tabs { BrowserTab, TabStorageArea, css, open_blank_tab }
import ./helpers {
  at_knife, choose, click_on_card, has_hat_on_card, hats_in_menu, marks, moves_made, open_game,
  pars_and_bests, play, rating, reload, said, served, title,
}

with test_tabs

test "each cone goes on with its own game, and Undo takes back every step of it" {
  set_time_limit(120s)
  tab = open_game()
  play(tab, "C/ E")
  choose(tab, "Today's special")
  play(tab, "B")
  choose(tab, "1. First cut")
  expect moves_made(tab) == "2" and said(tab) == "Side E is just what Otto ordered. Shave it!"
  for knife in ["C", "C", "A"] {
    tab.click("Undo")
    expect at_knife(tab) == knife
  }

  expect served(tab).is_empty() and tab.is_disabled("Undo")
  choose(tab, "Today's special")
  expect moves_made(tab) == "1" and at_knife(tab) == "B"
}

test "Next cone goes on with a kept game, and a cone that was won starts afresh" {
  tab = open_game()
  choose(tab, "2. The far side")
  play(tab, "D E")
  choose(tab, "1. First cut")
  play(tab, "C/ E/")
  click_on_card(tab, "Next cone")
  expect moves_made(tab) == "2" and at_knife(tab) == "E"
  choose(tab, "1. First cut")
  expect moves_made(tab) == "0" and tab.is_disabled("Undo")
}

test "a reload brings back the open game with its shave, and moves on after a win" {
  set_time_limit(120s)
  tab = open_game()
  choose(tab, "12. Last orders")
  play(tab, "D/ C/ D/ A/ G")
  reload(tab)
  expect title(tab) == "12. Last orders" and moves_made(tab) == "5"
  expect served(tab) == ["Mira"] and at_knife(tab) == "G"
  tab.click("Shave G")
  expect served(tab) == ["Mira", "Otto"]
  play(tab, "F G/ D/ C/ G/")
  expect tab.is_visible("Served in 10 moves") and rating(tab, ".result") == "3 of 3 stars"
  reload(tab)
  expect title(tab) == "1. First cut"
}

test "a burnt game is marked in the menu, and comes back too late to shave" {
  set_time_limit(120s)
  tab = open_game()
  play(tab, "E A")
  choose(tab, "2. The far side")
  tab.click("Menu")
  expect marks(tab) == ["1. First cut", "2 moves in"]
  tab.click(css(".dish", showing: "1. First cut"))
  tab.press("s")
  expect said(tab)
    == "It's too late to shave. Side C burnt, and that ends the shift. "
      + "Rewind to the mistake, or undo the turn."
}

// Changes each saved copy of the open game.
fn damage(tab: BrowserTab, from: Str, to: Str) {
  for (area, key) in [
    (TabStorageArea.local, "kept/level 1"),
    (:local, "kept/open"),
    (:session, "kept/open"),
  ] {
    text = tab.stored(area, key) else ""
    expect text.contains(from)
    tab.store(area, key, text.replace(from, to))
  }
}

test "a burnt game is kept, a damaged one starts afresh, and neither touches the best" {
  set_time_limit(120s)
  tab = open_game()
  play(tab, "C/ E/")
  click_on_card(tab, "Play again")
  play(tab, "E A")
  reload(tab)
  expect moves_made(tab) == "2" and said(tab).starts_with("Side C burnt")
  tab.click("Undo")
  expect moves_made(tab) == "1" and at_knife(tab) == "E"
  match each("steps", "cone", "text") {
    "steps" => damage(tab, `[{"turn":4}]`, `[{"turn":4},"shave","shave"]`)
    "cone" => damage(tab, `"done"`, `"raw"`)
    else => tab.store(:local, "kept/level 1", "not a game")
  }

  reload(tab)
  expect title(tab) == "1. First cut" and moves_made(tab) == "0" and tab.is_disabled("Undo")
  expect tab.stored(:local, "scores") == `{"best":{"level 1":2}}`
}

test "a win that's written into storage earns no score" {
  tab = open_game()
  play(tab, "C")
  damage(tab, `[{"turn":2}]`, `[{"turn":2},"shave",{"turn":4},"shave"]`)
  reload(tab)
  expect moves_made(tab) == "0" and tab.stored(:local, "scores") is none
}

test "with storage full, play goes on, and an older position never comes back" {
  set_time_limit(120s)
  tab = open_game()
  play(tab, "B")
  tab.set_storage_full(true)
  play(tab, "C/")
  choose(tab, "2. The far side")
  choose(tab, "1. First cut")
  expect moves_made(tab) == "2" and served(tab) == ["Mira"]
  is_room_made = each(false, true)
  tab.set_storage_full(not is_room_made)
  play(tab, "E")
  reload(tab)
  expect moves_made(tab) == if is_room_made { "3" } else { "0" }
}

fn open_with_storage_full() -> BrowserTab {
  tab = open_blank_tab()
  tab.set_storage_full(true)
  tab.visit("/")
  tab.set_frame_rate(4)
  tab
}

test "with storage full from the start, the menu leads back to a surprise until a reload" {
  set_time_limit(120s)
  tab = open_with_storage_full()
  choose(tab, "Chef's surprise")
  play(tab, "B C")
  choose(tab, "1. First cut")
  tab.click("Menu")
  expect marks(tab) == ["Back to the surprise", "2 moves in"]
  tab.click(css(".dish", showing: "Back to the surprise"))
  expect moves_made(tab) == "2" and at_knife(tab) == "C"
  reload(tab)
  tab.click("Menu")
  expect title(tab) == "1. First cut" and not tab.is_visible("Back to the surprise")
}

test "with storage full from the start, a win has its score and its hat until a reload" {
  set_time_limit(120s)
  tab = open_with_storage_full()
  play(tab, "C/ E/")
  expect has_hat_on_card(tab)
  tab.click("Menu")
  expect pars_and_bests(tab)[0] == "Par 2, best 2"
  tab.click("Close")
  expect hats_in_menu(tab) == ["1. First cut"]
  reload(tab)
  expect title(tab) == "1. First cut" and moves_made(tab) == "0"
}
