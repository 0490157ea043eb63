import test_tabs { css, open_blank_tab, wait }
import ./helpers {
  card, choose, has_hat_on_card, is_helped, moves_and_par, moves_made, open_game, play, rating,
  said, served,
}

with test_tabs

test "the tickets list each order from top to bottom" {
  tab = open_game()
  expect tab.texts(css(".ticket:nth-child(1) li")) == ["meat", "pepper"]
  expect tab.texts(css(".ticket:nth-child(2) li")) == ["onion", "meat", "meat"]
  expect said(tab) == "Mira wants meat, pepper. Turn a side to the knife."
}

test "the README's example wins level 1 as it says" {
  tab = open_game()
  for (button, words) in [
    ("Turn to C", "Side C is just what Mira ordered. Shave it!"),
    ("Shave C", "Mira takes the plate."),
    ("Turn to E", "Side E is just what Otto ordered."),
  ] {
    tab.click(button)
    expect said(tab).starts_with(words)
  }

  tab.click("Shave E")
  expect card(tab) == "Served in 2 moves"
  expect rating(tab, ".result") == "3 of 3 stars" and has_hat_on_card(tab)
}

test "a turn takes a move, and its shave serves the first in line" {
  tab = open_game()
  expect moves_and_par(tab) == ["0", "2"] and served(tab).is_empty()
  tab.click("Turn to C")
  expect said(tab) == "Side C is just what Mira ordered. Shave it!"
  tab.click("Shave C")
  expect moves_and_par(tab) == ["1", "2"] and served(tab) == ["Mira"]
  expect tab.texts(css(".ticket[aria-current=true] h3")) == ["Otto next"]
  expect said(tab)
    == "Mira takes the plate. Otto wants onion, meat, meat. Turn a side to the knife."
}

test "a side can't be shaved before the first turn, or twice in one move" {
  tab = open_game()
  tab.press_in("Shave A", "enter")
  expect tab.is_disabled("Undo")
  play(tab, "B/")
  tab.press_in("Shave B", "enter")
  expect tab.attribute("Shave B", "aria-description") is some(side)
    and side.starts_with("At the knife. Cut: pepper, pepper, meat.")
}

test "picking the side at the knife says why it can't be shaved, until the game changes" {
  tab = open_game()
  tab.point_at("Shave A", 20.0, 100.0)
  tab.pointer_down()
  tab.pointer_up()
  expect said(tab)
    == "A shave has to follow a turn. Mira wants meat, pepper. Turn a side to the knife."
  expect moves_made(tab) == "0" and not is_helped(tab)
  play(tab, "C/")
  expect said(tab).starts_with("Mira takes the plate.")
  tab.press(each("c", "s"))
  expect said(tab).starts_with("Only one shave can follow a turn. Otto wants")
  tab.click("Undo")
  expect said(tab) == "Side C is just what Mira ordered. Shave it!"
}

test "a shave that's refused leaves a hint in view" {
  tab = open_game()
  for key in ["a", "h"] { tab.press(key) }
  expect said(tab) == "Turn to C. You can finish in 2 moves in all."
  tab.press("a")
  expect said(tab) == "A shave has to follow a turn. Turn to C. You can finish in 2 moves in all."
  expect tab.texts(css(".suggested .head b")) == ["C"]
}

test "a trimming is scrap, and the game goes on" {
  tab = open_game()
  tab.click("Turn to B")
  expect said(tab) == "Side B isn't Mira's order. Shave it for scrap, or turn again."
  tab.click("Shave B")
  expect said(tab) == "That cut is scrap. Mira wants meat, pepper. Turn a side to the knife."
}

test "throwing away a cut that someone needs is pointed out at once" {
  tab = open_game()
  play(tab, "E/")
  expect served(tab).is_empty()
  expect said(tab)
    == "That cut is scrap. The cone can no longer fill every order. Rewind to the mistake."
}

test "a burnt piece stops the game until the turn is undone" {
  tab = open_game()
  play(tab, "E A")
  expect said(tab)
    == "Side C burnt, and that ends the shift. Rewind to the mistake, or undo the turn."
  tab.press_in("Turn to B", "enter")
  expect moves_made(tab) == "2"
  tab.click("Undo")
  play(tab, "C/")
  expect moves_made(tab) == "2" and served(tab) == ["Mira"]
}

test "the largest cone fits across a phone, and can be played by touch" {
  tab = open_blank_tab()
  tab.add_touch_screen()
  tab.resize(360, 780)
  tab.visit("/")
  choose(tab, "12. Last orders")
  expect not tab.overflows_horizontally(css("html"))
  tab.tap("Turn to G")
  expect moves_and_par(tab) == ["1", "10"]
}

test "on a phone held sideways, all that's needed to play is in view at once" {
  set_time_limit(120s)
  tab = open_game()
  (width, height) = each((800, 380), (667, 375), (932, 430))
  tab.resize(width, height)

  // These have the longest note, the longest tickets on five sides, and the most of everything.
  for (dish, tickets, sides) in [
    ("1. First cut", 2, 5), ("8. Tall order", 4, 5), ("12. Last orders", 5, 7),
  ] {
    choose(tab, dish)
    tab.press("a")
    boxes =
      tab.bounding_boxes(css(".ticket, .column, .controls p, .controls button, .heading, .key"))
    expect boxes.size == tickets + sides + 7 and not tab.overflows_horizontally(css("html, body *"))
    for i, box in boxes {
      expect box.x >= 0.0 and box.x + box.width <= F64(width) and box.width >= 40.0
      expect box.y >= 0.0 and box.y + box.height <= F64(height) and box.height >= 15.0
      expect not boxes[..i].any(other => other.overlaps(box))
    }

    expect tab.bounding_box(css("body")).height <= F64(height)
  }
}

test "How to play explains Rewind, its key, Undo and the hat" {
  tab = open_game()
  tab.click("How to play")
  for words in [
    "Rewind goes back to your mistake",
    "One Undo takes back a Rewind, Start over or Play again, even if you had won.",
    "without help earns a chef's hat",
  ] {
    expect tab.has_text(css("dialog"), words)
  }

  expect tab.has_text(css("dialog .keys"), "Rewind")
}

test "the rules can be read on a narrow phone" {
  tab = open_game()
  tab.resize(320, 568)
  tab.click("How to play")
  expect not tab.overflows_horizontally(css("dialog"))
}

// These are the narrowest windows for each layout, and the commonest phones.
test "nothing on any screen is wider than the room that it has" {
  set_time_limit(120s)
  tab = open_game()
  tab.resize(each(320, 360, 375, 701, 961), 700)
  anything = css("html, body *")
  for moves in ["C/ B E/", "C/ E/"] {
    tab.press("r")
    play(tab, moves)
    wait(2s)
    expect tab.is_visible("Next cone") and not tab.overflows_horizontally(anything)
  }

  // It has the most sides and the longest line.
  choose(tab, "12. Last orders")
  for move in "D/ C/ D/ A/ G/ F G/ D/ C/ G".words() {
    play(tab, move)
    expect not tab.overflows_horizontally(anything)
  }

  for dialog in ["Menu", "How to play"] {
    tab.click(dialog)
    expect not tab.overflows_horizontally(anything)
    tab.click("Close")
  }
}

test "clicking about at random never breaks the page" {
  set_time_limit(120s)
  tab = open_game()
  tab.run_random_steps(60)
  expect tab.is_visible("Shave the Spit")
}
