// When a game is helped, and when a win earns its hat.
import json
import test_tabs { BrowserTab, css, open_blank_tab, wait }
import ./helpers {
  at_knife, can_shave, card, choose, click_on_card, hats_in_menu, is_helped, leave_for, moves_made,
  open_game, pars_and_bests, play, rating, reload, rewound, said, served, title, win_a_surprise,
}
import ./cones/cone { Cone }

with test_tabs

const earned = "No help, so you earn a chef's hat."
const missed_by_help = "A win without help would have earned a chef's hat."
const missed_by_moves = "A win at par without help would have earned a chef's hat."

fn expect_card(tab: BrowserTab, words: Str) {
  expect tab.is_visible(words)
    and tab.count(css(".result .hat")) == if words == earned { 1 } else { 0 }
}

test "a game is helped as soon as a hint is asked for, even if that's called off" {
  tab = open_game()
  choose(tab, "9. The big cone")
  play(tab, "G B")
  expect not is_helped(tab)
  tab.click("Hint")
  expect said(tab) == "The chef is thinking…" and is_helped(tab)
  tab.click("Undo")
  expect is_helped(tab)
}

test "a game stays helped until it starts afresh after a win" {
  set_time_limit(120s)
  tab = open_game()
  tab.click("Hint")
  reload(tab)
  expect is_helped(tab)
  play(tab, "C/ E/")
  for key in ["z", "r"] { tab.press(key) }
  choose(tab, "2. The far side")
  expect not is_helped(tab)
  choose(tab, "1. First cut")
  play(tab, "C/ E/")
  expect is_helped(tab)
  if each(true, false) { click_on_card(tab, "Play again") } else { choose(tab, "1. First cut") }
  expect not is_helped(tab)
  reload(tab)
  expect title(tab) == "1. First cut" and not is_helped(tab)
}

test "the key of a disabled button doesn't help, and doesn't call off a Rewind" {
  tab = open_game()
  for moves in ["", "C/ E/"] {
    play(tab, moves)
    tab.press("backspace")
    expect tab.is_disabled("Rewind") and not is_helped(tab) and tab.count(css(".advice")) == 0
  }

  click_on_card(tab, "Play again")
  play(tab, "E A")
  for key in ["backspace", "h"] { tab.press(key) }
  expect rewound(tab) == "Turning to E lost the game. You can finish in 2 moves in all."
}

test "a Rewind that Play again called off has still helped the win, and doesn't start again" {
  tab = open_game()
  play(tab, "C/ B E/")
  for key in ["backspace", "r", "z"] { tab.press(key) }
  wait(1s)
  expect card(tab) == "Served in 3 moves" and said(tab) == "Everyone is served." and is_helped(tab)
}

test "a win over par can be rewound from its card, and only a fresh game then earns the hat" {
  set_time_limit(120s)
  tab = open_game()
  play(tab, "C/ B E/")
  expect tab.is_visible("Served in 3 moves")
  expect_card(tab, missed_by_moves)
  click_on_card(tab, "Rewind")
  expect rewound(tab) == "Turning to B cost you par. You can finish in 2 moves in all."
  expect moves_made(tab) == "1" and served(tab) == ["Mira"]
  tab.click("Menu")
  expect pars_and_bests(tab)[0] == "Par 2, best 3"
  tab.click("Close")
  tab.click("Undo")
  expect card(tab) == "Served in 3 moves" and said(tab) == "Everyone is served." and is_helped(tab)
  tab.click("Undo")
  expect moves_made(tab) == "3" and at_knife(tab) == "E" and can_shave(tab)
  for _ in 0..3 { tab.click("Undo") }
  expect moves_made(tab) == "1" and at_knife(tab) == "C" and served(tab).is_empty()
  tab.click("Shave C")
  play(tab, "E/")
  expect tab.is_visible("Served in 2 moves") and hats_in_menu(tab).is_empty()
  expect_card(tab, missed_by_help)
  click_on_card(tab, "Play again")
  play(tab, "C/ E/")
  expect_card(tab, earned)
  expect hats_in_menu(tab) == ["1. First cut"] and tab.is_disabled("Rewind")
}

test "a helped win comes back helped, so playing its last shave again earns no hat" {
  set_time_limit(120s)
  tab = open_game()
  tab.click("Hint")
  play(tab, "C/ E/")
  click_on_card(tab, "Play again")
  expect not is_helped(tab)
  tab.click("Undo")
  expect is_helped(tab)
  expect_card(tab, missed_by_help)
  for key in ["z", "s"] { tab.press(key) }
  expect_card(tab, missed_by_help)
  expect hats_in_menu(tab).is_empty()
  for key in ["r", "z", "r"] { tab.press(key) }
  play(tab, "C/ E/")
  expect_card(tab, earned)
}

test "a hint after Play again leaves the win its hat, and counts against any later win" {
  set_time_limit(120s)
  (moves, words) = each(("C/ E/", earned), ("C/ B E/", missed_by_moves))
  tab = open_game()
  play(tab, moves)
  click_on_card(tab, "Play again")
  for button in ["Hint", "Undo"] { tab.click(button) }
  expect is_helped(tab) and said(tab) == "Everyone is served."
  expect_card(tab, words)
  while tab.is_enabled("Undo") { tab.press("z") }
  play(tab, "C/ E/")
  expect_card(tab, missed_by_help)
  expect hats_in_menu(tab).is_empty() == (words != earned)
}

test "a hint after a win goes and comes back with it, and counts once its last shave is undone" {
  set_time_limit(120s)
  tab = open_game()
  play(tab, "C/ E/")
  for key in ["r", "h", "z", "r"] { tab.press(key) }
  expect moves_made(tab) == "0" and not is_helped(tab)
  tab.press("z")
  expect is_helped(tab)
  expect_card(tab, earned)
  tab.press("z")
  reload(tab)
  tab.press("s")
  expect card(tab) == "Served in 2 moves"
  expect_card(tab, missed_by_help)
}

test "help can't be shaken off before a win, and can't take away a hat" {
  set_time_limit(120s)
  tab = open_game()
  tab.click("Hint")
  reload(tab)
  play(tab, "C")
  tab.press("r")
  for dish in ["2. The far side", "1. First cut"] { choose(tab, dish) }
  expect moves_made(tab) == "0" and is_helped(tab)
  play(tab, "C/ E/")
  expect_card(tab, missed_by_help)
  click_on_card(tab, "Play again")
  expect not is_helped(tab)
  play(tab, "C/ E/")
  expect_card(tab, earned)
  click_on_card(tab, "Play again")
  tab.click("Hint")
  play(tab, "C/ E/")
  expect_card(tab, missed_by_help)
  reload(tab)
  expect hats_in_menu(tab) == ["1. First cut"]
}

test "a screen reader gets the hat, on the card and in the menu" {
  tab = open_game()
  play(tab, "C/ E/")
  expect tab.name_of(css(".result .hat")) == "Chef's hat"
  tab.click("Menu")
  expect tab.name_of(css(".levels .dish:nth-child(1)")).contains("Chef's hat")
  expect not tab.name_of(css(".levels .dish:nth-child(2)")).contains("Chef's hat")
}

test "a special's hat shows on its own day, even if the scores are damaged" {
  set_time_limit(120s)
  tab = open_game()
  choose(tab, "Today's special")
  play(tab, "B C A E/ D/ A/ C/")
  expect hats_in_menu(tab) == ["Today's special"]
  tab.store(:local, "scores", "not scores")
  expect hats_in_menu(tab) == ["Today's special"]
  leave_for(tab, 24h)
  expect hats_in_menu(tab).is_empty()
}

test "a surprise's hat is on its card, and isn't kept" {
  set_time_limit(120s)
  tab = open_game()
  win_a_surprise(tab)
  expect_card(tab, earned)
  expect hats_in_menu(tab).is_empty()
}

test "a score from before there were hats has none, and a game from then isn't helped" {
  tab = open_blank_tab()
  game = `{"choice":{"level":1},"sides":`
    + json.encode(Cone(:level(1)).start.spit.sides)
    + `,"orders":[{"ingredients":["pepper","meat"]},{"ingredients":["meat","meat"]}]`
    + `,"steps":[{"turn":3},{"turn":4}]}`
  for key in ["kept/level 2", "kept/open"] { tab.store(:local, key, game) }
  tab.store(:local, "scores", `{"best":{"level 1":2}}`)
  tab.visit("/")
  tab.set_frame_rate(4)
  tab.click("Menu")
  expect rating(tab, ".levels .dish:nth-child(1)") == "3 of 3 stars"
  expect tab.count(css(".hat")) == 0
  tab.click("Close")
  expect title(tab) == "2. The far side" and moves_made(tab) == "2" and not is_helped(tab)
  play(tab, "B/ E/")
  expect hats_in_menu(tab) == ["2. The far side"]
}
