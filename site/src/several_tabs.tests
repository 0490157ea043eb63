// Which copy of a game is kept when it's open in more than one tab.
import test_tabs { BrowserTab, css, wait }
import ./helpers {
  at_knife, card, choose, is_helped, leave_for, marks, moves_made, open_game, orders, play, reload,
  served, sides, title, win_the_surprise,
}

with test_tabs

test "tabs on different cones keep both games, and each reloads its own" {
  set_time_limit(120s)
  (first, second) = (open_game(), open_game())
  choose(second, "2. The far side")
  play(second, "D E")
  reload(first)
  expect title(first) == "1. First cut"
  play(first, "C")
  reload(second)
  expect title(second) == "2. The far side" and moves_made(second) == "2"
  third = open_game()
  expect title(third) == "2. The far side" and moves_made(third) == "2"
  choose(third, "1. First cut")
  expect moves_made(third) == "1"
}

test "on one cone, the later change is kept, and the other tab's screen stays as it was" {
  set_time_limit(120s)
  (first, second) = (open_game(), open_game())
  play(first, "C/ B")
  expect moves_made(second) == "0"
  play(second, "E")
  first.press("s")
  first.press("z")
  play(second, "B D")
  expect moves_made(first) == "2" and at_knife(first) == "B"
  reload(first)
  expect moves_made(first) == "3" and at_knife(first) == "D" and served(first).is_empty()
}

test "a tab keeps its earlier day's special, though another tab has moved on" {
  set_time_limit(120s)
  (first, second) = (open_game(), open_game())
  choose(first, "Today's special")
  play(first, "B")
  second.hide()
  leave_for(first, 24h)
  second.show()
  choose(second, "Today's special")
  play(second, "C D")
  reload(first)
  expect title(first) == "The special for 2027-03-01" and at_knife(first) == "B"
  play(first, "C")
  choose(first, "Today's special")
  expect moves_made(first) == "2" and at_knife(first) == "D"
}

test "tabs on different surprises keep both games, and the menu leads to the later deal" {
  set_time_limit(120s)
  (first, second) = (open_game(), open_game())
  choose(first, "Chef's surprise")
  play(first, "B")
  earlier = orders(first)
  choose(second, "Chef's surprise")
  play(second, "C D")
  reload(first)
  expect orders(first) == earlier and orders(second) != earlier and at_knife(first) == "B"
  play(first, "C")
  choose(first, "Back to the surprise")
  expect orders(first) == orders(second) and at_knife(first) == "D"
}

// Opens level 3, where another tab then plays three moves and closes.
fn open_idle_tab() -> BrowserTab {
  idle = open_game()
  choose(idle, "3. Trimmings")
  busy = open_game()
  play(busy, "B C D")
  busy.close()
  idle
}

test "picking the open cone goes on with the later game that another tab left on it" {
  set_time_limit(120s)
  tab = open_idle_tab()
  choose(tab, "3. Trimmings")
  expect moves_made(tab) == "3" and at_knife(tab) == "D" and not is_helped(tab)
  tab.click("Undo")
  expect moves_made(tab) == "2" and at_knife(tab) == "C"
}

test "a hint in an idle tab marks the later game and leaves its steps, but a step replaces it" {
  set_time_limit(120s)
  tab = open_idle_tab()
  tab.click("Hint")
  expect moves_made(tab) == "0" and is_helped(tab)
  tab.click("Menu")
  expect tab.texts(css(".progress")) == ["3 moves in"]
  tab.click("Close")
  (turns, moves, knife) = each(("", "3", "D"), ("E", "1", "E"))
  play(tab, turns)
  reload(tab)
  expect moves_made(tab) == moves and at_knife(tab) == knife and is_helped(tab)
}

test "another tab's hint alone is a later game, and going on with it ends the chance to undo" {
  set_time_limit(120s)
  first = open_game()
  play(first, "C/")
  first.click("Start over")
  open_game().click("Hint")
  expect not is_helped(first) and first.is_enabled("Undo")
  choose(first, "1. First cut")
  expect moves_made(first) == "0" and is_helped(first) and first.is_disabled("Undo")
}

test "a surprise that another tab has won starts afresh, and is offered again after a move" {
  set_time_limit(120s)
  first = open_game()
  choose(first, "Chef's surprise")
  dealt = (sides(first), orders(first))
  play(first, "B")
  second = open_game()
  second.click("Start over")
  win_the_surprise(second)
  expect card(second) is not none
  reload(first)
  expect (sides(first), orders(first)) == dealt and moves_made(first) == "0"
  first.click("Menu")
  expect not first.is_visible("Back to the surprise")
  first.click("Close")
  play(first, "C")
  first.click("Menu")
  expect marks(first) == ["Back to the surprise", "1 move in"]
}

test "help doesn't follow a tab into another's later game, even at the same position" {
  set_time_limit(120s)
  (first, second) = (open_game(), open_game())
  play(first, "C/ B")
  first.press(each("h", "backspace"))
  play(second, "C/ B")
  choose(first, "1. First cut")
  wait(1s)
  expect moves_made(first) == "2" and not is_helped(first) and first.count(css(".advice")) == 0
}

test "a reload that calls off the Rewind of a win moves on, and a later game is only marked" {
  set_time_limit(120s)
  (first, second) = (open_game(), open_game())
  play(first, "C/ B E/")
  play(second, "B C")
  first.press("backspace")
  reload(first)
  expect title(first) == "2. The far side" and not is_helped(second)
  choose(second, "1. First cut")
  expect moves_made(second) == "2" and is_helped(second)
}

// The first tab is one move into this cone, and the second has gone on to three.
fn open_two_tabs_on(dish: Str) -> (BrowserTab, BrowserTab) {
  first = open_game()
  choose(first, dish)
  play(first, "B")
  second = open_game()
  play(second, "C D")
  (first, second)
}

test "reloading one tab on a replaced surprise doesn't lose another's moves" {
  set_time_limit(120s)
  (first, second) = open_two_tabs_on("Chef's surprise")
  third = open_game()
  choose(third, "Chef's surprise")
  dealt = third.texts(css(".ticket"))
  for tab in [first, second, second, first, second] {
    reload(tab)
    expect moves_made(second) == "3" and at_knife(second) == "D"
  }

  reload(third)
  expect third.texts(css(".ticket")) == dealt and dealt != second.texts(css(".ticket"))
}

test "reloading one tab on an earlier day's special doesn't lose another's moves" {
  set_time_limit(120s)
  (first, second) = open_two_tabs_on("Today's special")
  second.hide()
  leave_for(first, 24h)
  second.show()
  choose(open_game(), "2. The far side")
  for tab in [first, second] { reload(tab) }
  expect title(second) == "The special for 2027-03-01"
  expect moves_made(second) == "3" and at_knife(second) == "D"
}

type Loss = new_deal | midnight | full_storage

// Each loss leaves nothing under the cone's name, so the second tab alone has the latest game.
test "once a cone's saved game is dropped, only a move takes the place of a tab's later one" {
  set_time_limit(120s)
  loss = each(Loss.new_deal, :midnight, :full_storage)
  dish = if loss == :new_deal { "Chef's surprise" } else { "Today's special" }
  (first, second) = open_two_tabs_on(dish)
  match loss {
    :new_deal => choose(open_game(), dish)
    :midnight => {
      second.hide()
      leave_for(first, 24h)
      second.show()
      choose(open_game(), dish)
    }
    :full_storage => {
      second.set_storage_full(true)
      for key in ["z", "d"] { second.press(key) }
      second.set_storage_full(false)
    }
  }

  deeds = each("reload", "h", "reload h", "h reload", "e", "e reload h")
  for deed in deeds.words() {
    if deed == "reload" { reload(first) } else { first.press(deed) }
  }

  if loss == :full_storage {
    for other in ["1. First cut", dish] { choose(second, other) }
  } else {
    reload(second)
  }

  expect (moves_made(second), at_knife(second))
    == if deeds.starts_with("e") { ("2", "E") } else { ("3", "D") }
  expect is_helped(second) == deeds.has('h')
}
