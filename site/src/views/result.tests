import json
import test_tabs { BrowserTab, css, open_blank_tab, wait }
import ../helpers {
  at_knife, can_shave, card, choose, click_on_card, is_helped, leave_for, moves_made, open_game,
  pars_and_bests, play, rating, reload, rewound, said, served, title, win_a_surprise,
}
import ../menu/shift { Shift }

with test_tabs

const earned = "No help, so you earn a chef's hat."
const missed_by_help = "A win without help would have earned a chef's hat."
const missed_by_moves = "A win at par without help would have earned a chef's hat."

fn expect_card(tab: BrowserTab, words: Str) {
  expect tab.is_visible(words)
    and tab.count(css(".result .hat")) == if words == earned { 1 } else { 0 }
}

fn hats_in_menu(tab: BrowserTab) -> List<Text> {
  tab.click("Menu")
  dishes = tab.texts(css(".dish:has(.hat) b"))
  tab.click("Close")
  dishes
}

test "a win over par can be rewound from its card, and only a fresh game then earns the hat" {
  set_time_limit(120s)
  tab = open_game()
  play(tab, "C/ B E/")
  expect tab.is_visible("Served in 3 moves")
  expect_card(tab, missed_by_moves)
  click_on_card(tab, "Rewind")
  expect rewound(tab) == "Turning to B cost you par. You can finish in 2 moves in all."
  expect moves_made(tab) == "1" and served(tab) == ["Mira"]
  tab.click("Menu")
  expect pars_and_bests(tab)[0] == "Par 2, best 3"
  tab.click("Close")
  tab.click("Undo")
  expect card(tab) == "Served in 3 moves" and said(tab) == "Everyone is served." and is_helped(tab)
  tab.click("Undo")
  expect moves_made(tab) == "3" and at_knife(tab) == "E" and can_shave(tab)
  for _ in 0..3 { tab.click("Undo") }
  expect moves_made(tab) == "1" and at_knife(tab) == "C" and served(tab).is_empty()
  tab.click("Shave C")
  play(tab, "E/")
  expect tab.is_visible("Served in 2 moves") and hats_in_menu(tab).is_empty()
  expect_card(tab, missed_by_help)
  click_on_card(tab, "Play again")
  play(tab, "C/ E/")
  expect_card(tab, earned)
  expect hats_in_menu(tab) == ["1. First cut"] and tab.is_disabled("Rewind")
}

test "a card that's brought back doesn't wait for a cut to fall, or take the focus from Undo" {
  set_time_limit(120s)
  tab = open_game()
  if each(true, false) { play(tab, "C/ E/") } else { win_a_surprise(tab) }
  click_on_card(tab, "Play again")
  tab.press_in("Undo", "enter")
  expect card(tab) is not none and tab.count(css(".veil.fresh")) == 0
  tab.press("enter")
  expect card(tab) is none and can_shave(tab)
  tab.press("s")
  expect tab.count(css(".veil.fresh")) == 1 and tab.is_focused(css(".result .primary"))
}

test "a helped win comes back helped, so playing its last shave again earns no hat" {
  set_time_limit(120s)
  tab = open_game()
  tab.click("Hint")
  play(tab, "C/ E/")
  click_on_card(tab, "Play again")
  expect not is_helped(tab)
  tab.click("Undo")
  expect is_helped(tab)
  expect_card(tab, missed_by_help)
  for key in ["z", "s"] { tab.press(key) }
  expect_card(tab, missed_by_help)
  expect hats_in_menu(tab).is_empty()
  for key in ["r", "z", "r"] { tab.press(key) }
  play(tab, "C/ E/")
  expect_card(tab, earned)
}

test "a hint after Play again leaves the win its hat, and counts against any later win" {
  set_time_limit(120s)
  (moves, words) = each(("C/ E/", earned), ("C/ B E/", missed_by_moves))
  tab = open_game()
  play(tab, moves)
  click_on_card(tab, "Play again")
  for button in ["Hint", "Undo"] { tab.click(button) }
  expect is_helped(tab) and said(tab) == "Everyone is served."
  expect_card(tab, words)
  while tab.is_enabled("Undo") { tab.press("z") }
  play(tab, "C/ E/")
  expect_card(tab, missed_by_help)
  expect hats_in_menu(tab).is_empty() == (words != earned)
}

test "a Rewind that Play again called off has still helped the win, and doesn't start again" {
  tab = open_game()
  play(tab, "C/ B E/")
  for key in ["backspace", "r", "z"] { tab.press(key) }
  wait(1s)
  expect card(tab) == "Served in 3 moves" and said(tab) == "Everyone is served." and is_helped(tab)
}

test "help can't be shaken off before a win, and can't take away a hat" {
  set_time_limit(120s)
  tab = open_game()
  tab.click("Hint")
  reload(tab)
  play(tab, "C")
  tab.press("r")
  for dish in ["2. The far side", "1. First cut"] { choose(tab, dish) }
  expect moves_made(tab) == "0" and is_helped(tab)
  play(tab, "C/ E/")
  expect_card(tab, missed_by_help)
  click_on_card(tab, "Play again")
  expect not is_helped(tab)
  play(tab, "C/ E/")
  expect_card(tab, earned)
  click_on_card(tab, "Play again")
  tab.click("Hint")
  play(tab, "C/ E/")
  expect_card(tab, missed_by_help)
  reload(tab)
  expect hats_in_menu(tab) == ["1. First cut"]
}

test "a screen reader gets the hat, on the card and in the menu" {
  tab = open_game()
  play(tab, "C/ E/")
  expect tab.name_of(css(".result .hat")) == "Chef's hat"
  tab.click("Menu")
  expect tab.name_of(css(".levels .dish:nth-child(1)")).contains("Chef's hat")
  expect not tab.name_of(css(".levels .dish:nth-child(2)")).contains("Chef's hat")
}

test "a special's hat shows on its own day, even if the scores are damaged" {
  set_time_limit(120s)
  tab = open_game()
  choose(tab, "Today's special")
  play(tab, "B C A E/ D/ A/ C/")
  expect hats_in_menu(tab) == ["Today's special"]
  tab.store(:local, "scores", "not scores")
  expect hats_in_menu(tab) == ["Today's special"]
  leave_for(tab, 24h)
  expect hats_in_menu(tab).is_empty()
}

test "a surprise's hat is on its card, and isn't kept" {
  set_time_limit(120s)
  tab = open_game()
  win_a_surprise(tab)
  expect_card(tab, earned)
  expect hats_in_menu(tab).is_empty()
}

test "a score from before there were hats has none, and a game from then isn't helped" {
  tab = open_blank_tab()
  game = `{"choice":{"level":1},"sides":`
    + json.encode(Shift(:level(1)).start.spit.sides)
    + `,"orders":[{"ingredients":["pepper","meat"]},{"ingredients":["meat","meat"]}]`
    + `,"steps":[{"turn":3},{"turn":4}]}`
  for key in ["kept/level 2", "kept/open"] { tab.store(:local, key, game) }
  tab.store(:local, "scores", `{"best":{"level 1":2}}`)
  tab.visit("/")
  tab.set_frame_rate(4)
  tab.click("Menu")
  expect rating(tab, ".levels .dish:nth-child(1)") == "3 of 3 stars"
  expect tab.count(css(".hat")) == 0
  tab.click("Close")
  expect title(tab) == "2. The far side" and moves_made(tab) == "2" and not is_helped(tab)
  play(tab, "B/ E/")
  expect hats_in_menu(tab) == ["2. The far side"]
}

test "a second Enter on the winning side doesn't throw away an unfinished surprise" {
  set_time_limit(120s)
  tab = open_game()
  choose(tab, "Chef's surprise")
  play(tab, "B C")
  choose(tab, "Today's special")
  play(tab, "B C A E/ D/ A/ C")
  tab.press_in("Shave C", "enter")
  wait(200ms)
  tab.press("enter")
  wait(2s)
  expect title(tab) == "Today's special" and card(tab) == "Served in 7 moves"
  tab.click("Menu")
  expect tab.texts(css(".back > *")) == ["Back to the surprise", "2 moves in"]
}

test "with reduced motion, a double click on the winning shave leaves the card and its focus" {
  set_time_limit(120s)
  tab = open_game()
  tab.set_reduced_motion(true)
  tab.resize(390, 800)
  choose(tab, "3. Trimmings")
  play(tab, "B/ D E B/")
  button = tab.bounding_box("Play again")
  tab.press("z")
  side = tab.bounding_box("Shave B")
  expect button.x < side.x + side.width - 5.0 < button.x + button.width
  tab.point_at("Shave B", side.width - 5.0, button.y + 5.0 - side.y)
  for pause in [150ms, 1s] {
    tab.pointer_down()
    tab.pointer_up()
    wait(pause)
  }

  expect card(tab) == "Served in 4 moves"
  tab.press("enter")
  expect title(tab) == "4. Where there's smoke"
}

type Means = mouse | finger | enter | space

// Presses a button of the card, or the place where it will be, and lets go after a time.
fn press_for(tab: BrowserTab, means: Means, button: Str, time: Duration) {
  (stage, box) = (tab.bounding_box(css(".stage")), tab.bounding_box(button))
  (x, y) = (box.x + 10.0 - stage.x, box.y + 10.0 - stage.y)
  match means {
    :mouse => {
      tab.point_at(css(".stage"), x, y)
      tab.pointer_down()
      wait(time)
      tab.pointer_up()
    }
    :finger => {
      tab.finger_down(css(".stage"), x, y)
      wait(time)
      tab.finger_up()
    }
    :enter | :space => {
      tab.focus(button)
      tab.key_down(means.name)
      wait(time)
      if time > 0s { tab.key_repeat(means.name) }
      tab.key_up(means.name)
    }
  }
}

test "no press that begins within half a second of a win counts, and any does after a second" {
  set_time_limit(120s)
  tab = open_game()
  tab.set_frame_rate(1)
  tab.set_reduced_motion(each(true, false))
  means = each(Means.mouse, :finger, :enter, :space)
  play(tab, "C/ B E/")
  for (delay, time) in [(0s, 0s), (490ms, 0s), (490ms, 400ms)] {
    for i in 1..=tab.count(css(".result button")) {
      for key in ["z", "s"] { tab.press(key) }
      wait(delay)
      press_for(tab, means, css(".result button:nth-child({i})"), time)
      wait(1s - delay - time)
      expect card(tab) == "Served in 3 moves" and not is_helped(tab)
      expect means is :enter | :space or tab.is_focused("Next cone")
    }
  }

  press_for(tab, means, "Next cone", 0s)
  expect title(tab) == "2. The far side"
}

test "the keys don't wait for a fresh card, and nor does a card that Undo brings back" {
  tab = open_game()
  play(tab, "C/ B E/")
  for key in ["r", "z"] { tab.press(key) }
  tab.click("Play again")
  expect moves_made(tab) == "0"
  play(tab, "C/ B E/")
  tab.press("backspace")
  expect rewound(tab).starts_with("Turning to B cost you par.")
}
