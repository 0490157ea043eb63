import test_tabs { BrowserTab, becomes_true, css, wait }
import ../helpers {
  at_knife, card, choose, leave_for, looking_back, marks, moves_and_par, moves_made, open_game,
  orders, pars_and_bests, play, reload, rewound, said, sides, title,
}

with test_tabs

test "a cone of another size can be chosen in the middle of a move" {
  tab = open_game()
  choose(tab, "12. Last orders")
  play(tab, "G/")
  expect tab.count(css(".column")) == 7 and tab.count(css(".ticket")) == 5
  choose(tab, "3. Trimmings")
  wait(1s)
  expect tab.count(css(".column")) == 5 and orders(tab) == ["onion pepper meat"]
  expect moves_and_par(tab) == ["0", "4"] and tab.is_disabled("Undo")
}

test "closing the menu leaves the game as it was" {
  tab = open_game()
  play(tab, "C/")
  tab.click("Menu")
  tab.press("escape")
  expect tab.count(css("dialog")) == 0 and moves_and_par(tab) == ["1", "2"]
}

test "the menu marks each kept game that has moves, until it's won" {
  set_time_limit(120s)
  tab = open_game()
  choose(tab, "2. The far side")
  play(tab, "D E")
  choose(tab, "4. Where there's smoke")
  play(tab, "D/ A")
  reload(tab)
  expect title(tab) == "4. Where there's smoke"
  tab.click("Menu")
  expect marks(tab) == ["2. The far side", "2 moves in", "4. Where there's smoke", "2 moves in"]
  tab.click(css(".dish", showing: "4. Where there's smoke"))
  expect moves_made(tab) == "2"
  choose(tab, "2. The far side")
  play(tab, "B/ E/")
  expect tab.is_visible("Served in 4 moves")
  tab.click("Menu")
  expect pars_and_bests(tab)[1] == "Par 4, best 4"
  expect marks(tab) == ["4. Where there's smoke", "2 moves in"]
  tab.click(css(".dish", showing: "2. The far side"))
  expect moves_made(tab) == "0"
}

test "a game that the rules couldn't have reached has no mark" {
  set_time_limit(120s)
  tab = open_game()
  choose(tab, "Today's special")
  play(tab, "B")
  choose(tab, "1. First cut")
  key = "kept/special 2027-03-01"
  tab.store(:local, key, tab.stored(:local, key)?.replace(`{"turn":1}`, `{"turn":1},{"turn":1}`))
  tab.click("Menu")
  expect marks(tab).is_empty()
  tab.click(css(".dish", showing: "Today's special"))
  expect moves_made(tab) == "0"
}

test "Back to the surprise gives the same cone, orders and par, as it was left" {
  set_time_limit(120s)
  tab = open_game()
  choose(tab, "Chef's surprise")
  play(tab, "B")
  left = (sides(tab), orders(tab), moves_and_par(tab))
  choose(tab, "1. First cut")
  reload(tab)
  expect title(tab) == "1. First cut"
  tab.click("Menu")
  expect marks(tab) == ["Back to the surprise", "1 move in"]
  tab.click(css(".dish", showing: "Back to the surprise"))
  expect (sides(tab), orders(tab), moves_and_par(tab)) == left
  expect moves_made(tab) == "1" and at_knife(tab) == "B"
}

test "the latest surprise is offered from its deal until it's won, and replaces the last" {
  set_time_limit(120s)
  tab = open_game()
  tab.click("Menu")
  expect not tab.is_visible("Back to the surprise")
  tab.click(css(".dish", showing: "Chef's surprise"))
  play(tab, "B")
  choose(tab, "Chef's surprise")
  latest = orders(tab)
  expect tab.stored_keys(:local).count(key => key.starts_with("kept/surprise")) == 1
  choose(tab, "1. First cut")
  choose(tab, "Back to the surprise")
  expect orders(tab) == latest and moves_made(tab) == "0"

  while tab.is_enabled("Hint") {
    tab.click("Hint")
    expect becomes_true(10s, () => tab.count(css(".suggested")) == 1)
    tab.click(css(".suggested"))
  }

  tab.click("Menu")
  expect not tab.is_visible("Back to the surprise")
  tab.click("Close")
  tab.press("r")
  tab.click("Menu")
  expect tab.is_visible("Back to the surprise") and marks(tab).is_empty()
}

test "an open menu follows another tab's games" {
  set_time_limit(120s)
  (first, second) = (open_game(), open_game())
  first.click("Menu")
  play(second, "C")
  choose(second, "Chef's surprise")
  play(second, "B C")
  expect marks(first) == ["1. First cut", "1 move in", "Back to the surprise", "2 moves in"]
}

// Asks for a Rewind, and opens the menu before it lands.
fn open_over_a_rewind(tab: BrowserTab) {
  for key in ["backspace", "m"] { tab.press(key) }
  expect said(tab) == looking_back
}

test "an open menu marks a win that's rewound behind it" {
  tab = open_game()
  play(tab, "C/ B E/")
  open_over_a_rewind(tab)
  expect marks(tab).is_empty()
  _ = rewound(tab)
  expect marks(tab) == ["1. First cut", "1 move in"]
}

test "an open menu offers a won surprise that's rewound behind it" {
  set_time_limit(120s)
  tab = open_game()
  tab.store(:local, "kept/latest surprise", "5")
  choose(tab, "Back to the surprise")
  play(tab, "C/ A E/ C/ E/ A/ E/ B C/")
  expect moves_and_par(tab) == ["9", "8"] and card(tab) is not none
  open_over_a_rewind(tab)
  expect not tab.is_visible("Back to the surprise")
  _ = rewound(tab)
  expect tab.is_visible("Back to the surprise")
}

test "an open menu drops the mark of a game that's rewound behind it to the start" {
  set_time_limit(120s)
  tab = open_game()
  choose(tab, "11. Friday night")
  play(tab, "D")
  open_over_a_rewind(tab)
  expect marks(tab) == ["11. Friday night", "1 move in"]
  _ = rewound(tab)
  expect moves_made(tab) == "0" and marks(tab).is_empty()
}

type Event = rewind | rewind_unsaved | other_move | other_win | other_deal | midnight

// All that the open menu says, with its stars, its hats and which cone is open.
fn whole_menu(tab: BrowserTab) -> List<(Text, Text?)> {
  List.filled_by(tab.count(css(".dish")), i => {
    dish = if i < 12 { ".levels :nth-child({i + 1})" } else { ".specials :nth-child({i - 11})" }
    (tab.name_of(css("{dish}.dish")), tab.attribute(css("{dish}.dish"), "aria-current"))
  })
}

test "whatever happens behind an open menu, it says what it would if it were opened again" {
  set_time_limit(120s)
  tab = open_game()
  choose(tab, "Today's special")
  play(tab, "B")
  choose(tab, "1. First cut")
  play(tab, "C/ B")
  event = Event.all[each(0..Event.all.size)]
  if event is :rewind | :rewind_unsaved { open_over_a_rewind(tab) } else { tab.press("m") }
  before = whole_menu(tab)
  match event {
    :rewind | :rewind_unsaved => {
      tab.set_storage_full(event == :rewind_unsaved)
      _ = rewound(tab)
    }
    :other_move => play(open_game(), "E")
    :other_win => play(open_game(), "E/")
    :other_deal => choose(open_game(), "Chef's surprise")
    :midnight => leave_for(tab, 24h)
  }

  after = whole_menu(tab)
  for button in ["Close", "Menu"] { tab.click(button) }
  expect after == whole_menu(tab) and after != before
}
