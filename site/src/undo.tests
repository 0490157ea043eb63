// Undo, and how it takes back a step, a Start over and a Rewind, won or not.
import test_tabs { css }
import ./helpers {
  at_knife, can_shave, card, choose, click_on_card, is_helped, leave_for, moves_made, open_game,
  pars_and_bests, play, rating, reload, rewind_by_button, rewound, said, served, title,
  win_a_surprise,
}

with test_tabs

test "Undo takes back a shave, and then its turn" {
  tab = open_game()
  play(tab, "C/")
  tab.click("Undo")
  expect served(tab).is_empty() and said(tab) == "Side C is just what Mira ordered. Shave it!"
  tab.click("Undo")
  expect moves_made(tab) == "0" and tab.is_disabled("Undo")
}

test "starting over brings back the whole cone and the whole line" {
  tab = open_game()
  play(tab, "C/ B")
  tab.click("Start over")
  expect moves_made(tab) == "0" and served(tab).is_empty()
  expect tab.is_enabled("Undo") and tab.is_disabled("Start over")
  play(tab, "C/ E/")
  expect said(tab) == "Everyone is served."
}

test "Undo takes back a Start over, until the next step" {
  set_time_limit(120s)
  tab = open_game()
  choose(tab, "12. Last orders")
  play(tab, "D/ C/ D/ A/ G/")
  for key in ["r", "r"] { tab.press(key) }
  expect moves_made(tab) == "0"
  tab.press("z")
  expect moves_made(tab) == "5" and served(tab) == ["Mira", "Otto"]
  tab.press("z")
  expect moves_made(tab) == "5" and served(tab) == ["Mira"]
  for key in ["r", "d", "z"] { tab.press(key) }
  expect moves_made(tab) == "0" and tab.is_disabled("Undo")
}

test "Undo brings back a won game with its card, and then takes back its last shave" {
  set_time_limit(120s)
  tab = open_game()
  play(tab, "C/ B E/")
  if each(true, false) { click_on_card(tab, "Play again") } else { tab.click("Start over") }
  expect moves_made(tab) == "0" and card(tab) is none and tab.is_enabled("Undo")
  tab.click("Undo")
  expect card(tab) == "Served in 3 moves" and served(tab) == ["Mira", "Otto"]
  expect rating(tab, ".result") == "2 of 3 stars" and not is_helped(tab)
  tab.click("Undo")
  expect moves_made(tab) == "3" and at_knife(tab) == "E" and can_shave(tab) and card(tab) is none
}

test "a second Start over leaves a win to bring back, and Undo goes on through all of it" {
  set_time_limit(120s)
  tab = open_game()
  choose(tab, "2. The far side")
  play(tab, "D E B/ E/")
  for key in ["r", "r", "z"] { tab.press(key) }
  expect card(tab) == "Served in 4 moves" and tab.is_disabled("Rewind")
  for moves in ["4", "3", "3", "2", "1", "0"] {
    tab.press("z")
    expect moves_made(tab) == moves
  }

  expect tab.is_disabled("Undo")
}

test "Undo takes back the Rewind of a burnt game, until a reload" {
  set_time_limit(120s)
  tab = open_game()
  choose(tab, "7. Second helpings")
  play(tab, "B/ C/ E/ A C/ B/ E/ A")
  burnt = said(tab)
  expect moves_made(tab) == "8" and burnt.contains("burnt")
  expect rewind_by_button(tab) == "Turning to A lost the game. You can finish in 8 moves in all."
  expect moves_made(tab) == "3" and served(tab) == ["Mira"]
  tab.click("Undo")
  expect moves_made(tab) == "8" and said(tab) == burnt
  tab.click("Undo")
  expect moves_made(tab) == "7"
  _ = rewind_by_button(tab)
  reload(tab)
  expect moves_made(tab) == "3" and is_helped(tab) and tab.count(css(".advice")) == 0
  expect not can_shave(tab)
  tab.click("Undo")
  expect moves_made(tab) == "3" and at_knife(tab) == "E" and can_shave(tab)
}

test "a win that was brought back can be rewound, and a Start over then takes the Rewind's Undo" {
  set_time_limit(120s)
  tab = open_game()
  play(tab, "C/ B E/")
  click_on_card(tab, "Play again")
  tab.click("Undo")
  click_on_card(tab, "Rewind")
  expect rewound(tab) == "Turning to B cost you par. You can finish in 2 moves in all."
  expect moves_made(tab) == "1"
  for key in ["r", "z"] { tab.press(key) }
  expect moves_made(tab) == "1" and served(tab) == ["Mira"]
  tab.press("z")
  expect moves_made(tab) == "1" and at_knife(tab) == "C" and can_shave(tab)
}

test "picking the open cone only closes the menu, and picking another ends the chance to undo" {
  tab = open_game()
  play(tab, "C/")
  tab.click("Start over")
  tab.click("Hint")
  choose(tab, "1. First cut")
  expect tab.count(css("dialog")) == 0 and said(tab).starts_with("Turn to C.")
  expect tab.is_enabled("Undo")
  choose(tab, "2. The far side")
  choose(tab, "1. First cut")
  expect moves_made(tab) == "0" and tab.is_disabled("Undo")
}

test "a reload ends the chance to undo a Start over, and keeps a win that was undone" {
  tab = open_game()
  play(tab, "C/ E/")
  tab.press("z")
  reload(tab)
  expect title(tab) == "1. First cut" and moves_made(tab) == "2" and served(tab) == ["Mira"]
  tab.click("Start over")
  reload(tab)
  expect title(tab) == "1. First cut" and moves_made(tab) == "0" and tab.is_disabled("Undo")
}

test "the chance to bring back a win ends at a step, a reload or a change of cone" {
  set_time_limit(120s)
  tab = open_game()
  choose(tab, "2. The far side")
  for ending in ["step", "reload", "pick the won cone", "change of cone"] {
    play(tab, "D E B/ E/")
    if ending != "pick the won cone" { click_on_card(tab, "Play again") }
    expect tab.is_enabled("Undo")
    match ending {
      "step" => for button in ["Turn to D", "Undo"] { tab.click(button) }
      "reload" => reload(tab)
      "pick the won cone" => choose(tab, "2. The far side")
      else => for dish in ["1. First cut", "2. The far side"] { choose(tab, dish) }
    }

    expect title(tab) == "2. The far side" and moves_made(tab) == "0" and tab.is_disabled("Undo")
  }
}

test "the menu and a reload take a win that was brought back as won, and the best stays" {
  set_time_limit(120s)
  tab = open_game()
  play(tab, "C/ E/")
  click_on_card(tab, "Play again")
  play(tab, "C/ B E/")
  tab.press("r")
  tab.click("Undo")
  expect card(tab) == "Served in 3 moves"
  tab.click("Menu")
  expect pars_and_bests(tab)[0] == "Par 2, best 2" and tab.count(css(".progress")) == 0
  reload(tab)
  expect title(tab) == "2. The far side"
}

test "a special's win comes back, even after midnight, and isn't recorded again" {
  set_time_limit(120s)
  tab = open_game()
  choose(tab, "Today's special")
  play(tab, "B C A E/ D/ A/ C/")
  click_on_card(tab, "Play again")

  // Recording the win again would beat this.
  worse = `{"best":{"special 2027-03-01":9}}`
  tab.store(:local, "scores", worse)
  leave_for(tab, each(1s, 24h))
  tab.click("Undo")
  expect card(tab) == "Served in 7 moves" and tab.stored(:local, "scores") == worse
}

test "a surprise's win comes back, and the menu then stops offering it" {
  set_time_limit(120s)
  tab = open_game()
  win_a_surprise(tab)
  moves = moves_made(tab)
  click_on_card(tab, "Play again")
  tab.click("Menu")
  expect tab.is_visible("Back to the surprise")
  for button in ["Close", "Undo"] { tab.click(button) }
  expect card(tab) == "Served in {moves} moves"
  tab.click("Menu")
  expect not tab.is_visible("Back to the surprise")
  for button in ["Close", "Surprise me"] { tab.click(button) }
  expect card(tab) is none and tab.is_disabled("Undo")
}

test "Undo brings back this tab's own win, whatever another has played on the cone since" {
  set_time_limit(120s)
  (first, second) = (open_game(), open_game())
  play(first, "C/ B E/")
  click_on_card(first, "Play again")
  play(second, "B C/")
  first.click("Undo")
  expect card(first) == "Served in 3 moves" and moves_made(second) == "2" and card(second) is none
  for knife in ["E", "B", "C", "C", "A"] {
    first.click("Undo")
    expect at_knife(first) == knife
  }
}
