import random
import test_tabs { BrowserTab, becomes_true, css, wait }
import ./helpers {
  at_knife, can_shave, choose, click_on_card, is_helped, leave_for, looking_back, moves_and_par,
  moves_made, open_game, play, rating, rewind_by_button, rewound, said, served, title,
}

with test_tabs

const still_looking = "The chef hasn't found a way yet, and there may be none. Still looking…"

test "a hint names the next step and lights its side, until the game moves on" {
  tab = open_game()
  tab.click("Hint")
  expect said(tab) == "Turn to C. You can finish in 2 moves in all."
  expect tab.texts(css(".suggested .head b")) == ["C"]
  tab.click("Turn to C")
  expect tab.count(css(".suggested")) == 0
  tab.click("Hint")
  expect said(tab) == "Shave C. You can finish in 2 moves in all."
}

test "a hint doesn't come back when its position does" {
  tab = open_game()
  tab.click("Hint")
  match each("Play again", "Menu", "Undo") {
    "Play again" => {
      play(tab, "C/ E/")
      click_on_card(tab, "Play again")
    }
    "Menu" => {
      play(tab, "C/ E/")
      choose(tab, "1. First cut")
    }
    else => {
      play(tab, "C")
      tab.click("Undo")
    }
  }

  expect said(tab) == "Mira wants meat, pepper. Turn a side to the knife."
  expect tab.count(css(".suggested")) == 0
}

// The sides' buttons show which is at the knife, and whether it has been shaved.
fn position(tab: BrowserTab) -> List<Text> {
  [title(tab)] + moves_and_par(tab) + tab.texts(css(".column"))
}

// There are few sides and cones to pick from, so that positions keep coming round again.
test "a hint shows just when it has been asked for since the position last changed" {
  set_time_limit(120s)
  tab = open_game()
  var rng = random.new(each(1, 2)), has_asked = false
  actions = ["h", "h", "h", "c", "e", "s", "z", "z", "r", "1. First cut", "2. The far side"]
  for _ in 0..60 {
    before = position(tab)
    action = actions[rng.below(actions.size)]
    if action.size == 1 { tab.press(action) } else { choose(tab, action) }
    if action == "h" and tab.is_enabled("Hint") { has_asked = true }
    if position(tab) != before { has_asked = false }
    expect tab.count(css(".advice")) == if has_asked { 1 } else { 0 }
    expect has_asked or tab.count(css(".suggested")) == 0
  }
}

test "a hint counts the moves that were wasted" {
  tab = open_game()
  play(tab, "B")
  tab.click("Hint")
  expect said(tab).ends_with("You can finish in 3 moves in all.")
}

test "following the hints wins a level at par" {
  set_time_limit(120s)
  tab = open_game()
  choose(tab, "4. Where there's smoke")
  for _ in 0..10 {
    if tab.is_disabled("Hint") { break }
    tab.click("Hint")
    expect becomes_true(1s, () => tab.count(css(".suggested")) == 1)
    tab.click(css(".suggested"))
  }

  expect said(tab) == "Everyone is served." and moves_and_par(tab) == ["5", "5"]
}

test "doing just what each hint says wins in the moves that it promised" {
  set_time_limit(120s)
  tab = open_game()
  choose(tab, "2. The far side")
  instructions = [
    ("Turn to D.", "Turn to D"),
    ("Don't shave. Turn to E.", "Turn to E"),
    ("Don't shave. Turn to B.", "Turn to B"),
    ("Shave B.", "Shave B"),
    ("Turn to E.", "Turn to E"),
    ("Shave E.", "Shave E"),
  ]

  for (words, button) in instructions {
    tab.click("Hint")
    expect becomes_true(1s, () => tab.count(css(".suggested")) == 1)
    expect said(tab) == "{words} You can finish in 4 moves in all."
    expect tab.name_of(css(".suggested")) == button
    tab.click(button)
  }

  expect said(tab) == "Everyone is served." and moves_and_par(tab) == ["4", "4"]
}

test "a hint says when the game can't be won, though nothing has burnt yet" {
  tab = open_game()
  play(tab, "B A")
  tab.click("Hint")
  wait(1s)
  expect said(tab) == "There's no way to finish from here. Rewind to the mistake."
}

test "there's no hint once the game is won or burnt" {
  tab = open_game()
  play(tab, each("C/ E/", "E A"))
  ending = said(tab)
  tab.press("h")
  wait(1s)
  expect said(tab) == ending and tab.is_disabled("Hint") and not is_helped(tab)
}

test "a hint that's still being worked out is dropped if the player moves" {
  set_time_limit(120s)
  tab = open_game()
  choose(tab, "9. The big cone")
  play(tab, "G B")
  tab.click("Hint")
  expect said(tab) == "The chef is thinking…"
  tab.click("Undo")
  wait(1s)
  expect said(tab) == "Side G isn't Mira's order. Shave it for scrap, or turn again."
  play(tab, "B")
  expect said(tab) == "Side B isn't Mira's order. Shave it for scrap, or turn again."
  tab.click("Hint")
  wait(250ms)
  expect said(tab) == still_looking
}

test "a long search is dropped too if the player moves, and doesn't come back" {
  set_time_limit(120s)
  tab = open_game()
  choose(tab, "9. The big cone")
  play(tab, "G B")
  tab.click("Hint")
  expect becomes_true(1s, () => said(tab) == still_looking)
  tab.click("Undo")
  wait(1s)
  play(tab, "B")
  expect said(tab) == "Side B isn't Mira's order. Shave it for scrap, or turn again."
}

test "a long search of a game that can't be won ends by saying so" {
  set_time_limit(120s)
  tab = open_game()
  choose(tab, "12. Last orders")
  play(tab, "G")
  tab.click("Hint")
  expect becomes_true(1s, () => said(tab) == still_looking)
  wait(5s)
  expect said(tab) == "There's no way to finish from here. Rewind to the mistake."
}

test "a hint says at once that a first turn to B loses level 10" {
  tab = open_game()
  choose(tab, "10. Match day")
  play(tab, "B")
  tab.click("Hint")
  expect said(tab).starts_with("There's no way to finish from here.")
}

test "a hint finds a win that takes a long search" {
  set_time_limit(120s)
  tab = open_game()
  leave_for(tab, 24h)
  choose(tab, "Today's special")
  expect tab.has_text(css("hgroup"), "2027-03-02")
  play(tab, "C A")
  tab.click("Hint")
  wait(2s)
  expect said(tab) == "Don't shave. Turn to E. You can finish in 12 moves in all."
}

test "Rewind takes back a shave and leaves its turn, and lights no side" {
  set_time_limit(120s)
  tab = open_game()
  choose(tab, "2. The far side")
  play(tab, "D/ E/ B/")
  expect rewind_by_button(tab) == "Shaving E lost the game. You can finish in 4 moves in all."
  expect moves_made(tab) == "2" and is_helped(tab) and at_knife(tab) == "E"
  expect can_shave(tab) and tab.count(css(".suggested")) == 0
  play(tab, "B/ E/")
  expect tab.is_visible("Served in 4 moves") and rating(tab, ".result") == "3 of 3 stars"
  expect tab.count(css(".hat")) == 0
}

test "Rewinds go back to a win, then to par, and then no further" {
  set_time_limit(120s)
  tab = open_game()
  choose(tab, "11. Friday night")
  play(tab, "E/ F B/ F/")
  expect rewind_by_button(tab) == "Turning to F lost the game. You can finish in 10 moves in all."
  expect moves_made(tab) == "3"
  expect rewind_by_button(tab) == "Turning to F cost you par. You can finish in 9 moves in all."
  expect moves_made(tab) == "1"
  expect rewind_by_button(tab) == "You're on course for par." and moves_made(tab) == "1"
  tab.click("Undo")
  expect moves_made(tab) == "3" and served(tab) == ["Mira"]
  tab.click("Undo")
  expect moves_made(tab) == "3" and at_knife(tab) == "B" and served(tab).is_empty()
}

test "a step calls off a Rewind, which has still helped" {
  set_time_limit(120s)
  tab = open_game()
  choose(tab, "10. Match day")
  play(tab, "B")
  tab.press("backspace")
  expect said(tab) == looking_back
  play(tab, "F")
  wait(1m)
  expect moves_made(tab) == "2" and at_knife(tab) == "F" and is_helped(tab)
  tab.press("backspace")
  expect rewound(tab) == "Turning to B lost the game. You can finish in 8 moves in all."
  expect moves_made(tab) == "0"
}

test "a shave that's refused doesn't call off a Rewind, and its reason goes when that lands" {
  tab = open_game()
  play(tab, "C/ B/")
  for key in ["backspace", "s"] { tab.press(key) }
  expect said(tab) == "Only one shave can follow a turn. {looking_back}"
  wait(1s)
  expect said(tab) == "Turning to B cost you par. You can finish in 2 moves in all."
  expect moves_made(tab) == "1"
}

// Each pair of keys comes back to the position that the Rewind was asked about.
test "a long Rewind is called off by whatever would take its words away" {
  set_time_limit(120s)
  tab = open_game()
  choose(tab, "9. The big cone")
  play(tab, "G B")
  tab.press("backspace")
  wait(300ms)
  expect said(tab) == looking_back
  match each("z b", "s z", "r z", "h", "Menu") {
    "Menu" => for dish in ["1. First cut", "9. The big cone"] { choose(tab, dish) }
    keys => for key in keys.words() { tab.press(key) }
  }

  wait(3s)
  expect moves_made(tab) == "2" and not said(tab).contains("You can finish")
}

test "a hint and a Rewind's words replace each other, and those don't come back" {
  tab = open_game()
  play(tab, "C")
  tab.click("Hint")
  expect tab.count(css(".suggested")) == 1
  expect rewind_by_button(tab) == "You're on course for par." and tab.count(css(".suggested")) == 0
  tab.click("Hint")
  expect said(tab) == "Shave C. You can finish in 2 moves in all."
  play(tab, "B")
  expect rewind_by_button(tab) == "Turning to B lost the game. You can finish in 2 moves in all."
  for key in ["s", "z"] { tab.press(key) }
  expect tab.count(css(".advice")) == 0
}
