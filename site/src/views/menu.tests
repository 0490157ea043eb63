import test_tabs { BrowserTab, becomes_true, css, open_blank_tab, wait }
import time { Date }
import ../helpers {
  at_knife, card, choose, click_on_card, expect_shown, leave_for, looking_back, marks,
  moves_and_par, moves_made, open_game, orders, pars_and_bests, play, rating, reload, rewound, said,
  sides, title,
}
import ../menu/shift { Shift }

with test_tabs

test "a win at par earns three stars, and leads on to the next level" {
  tab = open_game()
  play(tab, "C/ E/")
  expect card(tab) == "Served in 2 moves"
  expect tab.is_visible("That's par. It can't be done in fewer.")
  expect rating(tab, ".result") == "3 of 3 stars" and tab.is_focused("Next cone")
  click_on_card(tab, "Next cone")
  expect title(tab) == "2. The far side" and moves_and_par(tab) == ["0", "4"]
  expect tab.is_disabled("Undo") and tab.count(css(".result")) == 0
}

test "the menu keeps the best win, and a reload goes on from the next level" {
  tab = open_game()
  play(tab, "B C/ E/")
  expect rating(tab, ".result") == "2 of 3 stars" and tab.is_visible("It can be done in 2.")
  click_on_card(tab, "Play again")
  play(tab, "C/ E/")
  click_on_card(tab, "Play again")
  play(tab, "B C/ E/")
  tab.reload()
  expect title(tab) == "2. The far side"
  tab.click("Menu")
  expect pars_and_bests(tab)[..2] == ["Par 2, best 2", "Par 4"]
  expect rating(tab, ".levels .dish:nth-child(1)") == "3 of 3 stars"
  expect rating(tab, ".levels .dish:nth-child(2)") == "0 of 3 stars"
}

test "wins in two tabs are both kept" {
  set_time_limit(120s)
  (first, second) = (open_game(), open_game())
  choose(second, "3. Trimmings")
  play(second, "B/ D E")
  play(first, "C/ E/")
  play(second, "B/")
  first.click("Menu")
  expect pars_and_bests(first)[..3] == ["Par 2, best 2", "Par 4", "Par 4, best 4"]
}

test "a cone of another size can be chosen in the middle of a move" {
  tab = open_game()
  choose(tab, "12. Last orders")
  play(tab, "G/")
  expect tab.count(css(".column")) == 7 and tab.count(css(".ticket")) == 5
  choose(tab, "3. Trimmings")
  wait(1s)
  expect tab.count(css(".column")) == 5 and orders(tab) == ["onion pepper meat"]
  expect moves_and_par(tab) == ["0", "4"] and tab.is_disabled("Undo")
}

test "closing the menu leaves the game as it was" {
  tab = open_game()
  play(tab, "C/")
  tab.click("Menu")
  tab.press("escape")
  expect tab.count(css("dialog")) == 0 and moves_and_par(tab) == ["1", "2"]
}

test "the special follows the player's calendar, and a surprise is new each time" {
  set_time_limit(120s)
  tab = open_game()
  choose(tab, "Today's special")
  monday = orders(tab)
  expect tab.has_text(css("hgroup"), "2027-03-01") and monday.size == 4
  choose(tab, "Chef's surprise")
  surprise = orders(tab)
  choose(tab, "Chef's surprise")
  expect orders(tab) != surprise
  choose(tab, "Today's special")
  expect orders(tab) == monday

  // It's still Sunday in Hawaii.
  far_tab = open_blank_tab(browser: "far")
  far_tab.set_time_zone("Pacific/Honolulu")
  far_tab.visit("/")
  choose(far_tab, "Today's special")
  expect far_tab.has_text(css("hgroup"), "2027-02-28") and orders(far_tab) != monday
}

test "a menu that was left open overnight offers the new day's special" {
  set_time_limit(120s)
  tab = open_game()
  tab.click("Menu")
  leave_for(tab, 24h)
  tab.click(css(".dish", showing: "Today's special"))
  expect tab.has_text(css("hgroup"), "2027-03-02")
}

// The tests' clock starts on March 1 at 09:00 UTC. Each case has a zone, the minutes from then to
// its next midnight, and the days before and after that.
test "nothing is called today's once the player's midnight has passed, and a game goes on" {
  set_time_limit(120s)
  (zone, minutes, old_day, new_day) = each(
    ("Pacific/Honolulu", 60, "2027-02-28", "2027-03-01"),
    ("Asia/Kolkata", 570, "2027-03-01", "2027-03-02"),
    ("Pacific/Kiritimati", 60, "2027-03-01", "2027-03-02"),
  )

  is_watching = each(true, false)
  tab = open_blank_tab()
  tab.set_time_zone(zone)
  tab.store(:local, "scores", `{"best":{"special ` + old_day + `":9}}`)
  tab.visit("/")
  tab.set_frame_rate(1)
  choose(tab, "Today's special")
  play(tab, "B")
  cone = orders(tab)
  tab.click("Menu")
  leave_for(tab, 1m * minutes - 10s)
  expect title(tab) == "Today's special" and tab.has_text(css("hgroup"), old_day)
  expect tab.texts(css(".specials [aria-current=true] small")) == ["Served in 9 moves"]

  if is_watching { wait(12s) } else { leave_for(tab, 12s) }
  expect title(tab) == "The special for {old_day}"
  expect orders(tab) == cone and moves_made(tab) == "1"
  expect tab.texts(css(".specials small"))[0] == "One cone a day, the same for everyone"
  expect tab.count(css(".dish[aria-current=true]")) == 0
  tab.click(css(".dish", showing: "Today's special"))
  expect title(tab) == "Today's special" and tab.has_text(css("hgroup"), new_day)
}

// The other tests of the dealer run as native code, and players get its JavaScript.
test "the browser deals the same special as the tests do" {
  set_time_limit(120s)
  tab = open_game()
  choose(tab, "Today's special")
  shift = Shift(:special(Date { year: 2027, month: 3, day: 1 }))
  expect orders(tab)
    == ["pepper onion", "pepper pepper pepper", "meat meat", "meat onion meat meat"]
  expect moves_and_par(tab) == ["0", "7"]
  expect_shown(tab, shift.start)
}

test "a special's best shows on its own day, and on no other" {
  set_time_limit(120s)
  tab = open_game()
  choose(tab, "Today's special")
  play(tab, "B C A E/ D/ A/ C/")
  tab.click("Menu")
  expect tab.texts(css(".specials small"))[0] == "Served in 7 moves"
  expect tab.stored(:local, "scores") == `{"best":{"special 2027-03-01":7}}`

  // The same browser, on the day before.
  far_tab = open_blank_tab()
  far_tab.set_time_zone("Pacific/Honolulu")
  far_tab.visit("/")
  far_tab.click("Menu")
  expect far_tab.stored(:local, "scores") == tab.stored(:local, "scores")
  expect far_tab.texts(css(".specials small"))[0] == "One cone a day, the same for everyone"
}

// The pars on these two days are 7 and 8.
test "a won special has stars in the menu, by its own day's par" {
  set_time_limit(120s)
  tab = open_game()
  tab.click("Menu")
  expect tab.count(css(".specials .stars")) == 0
  for (best, count) in [(10, 1), (8, 2), (7, 3)] {
    tab.store(
      :local,
      "scores",
      `{"best":{"special 2027-03-02":8,"special 2027-03-01":` + "{best}" + `}}`,
    )
    expect rating(tab, ".specials") == "{count} of 3 stars"
  }

  leave_for(tab, 24h)
  expect rating(tab, ".specials") == "3 of 3 stars"
}

test "a game that's burnt or left unfinished gets no score" {
  tab = open_game()
  play(tab, "E A")
  tab.click("Start over")
  play(tab, "C/ E")
  tab.click("Menu")
  expect pars_and_bests(tab)[0] == "Par 2" and tab.count(css(".result")) == 0
}

test "winning the last level offers a surprise, and a reload instead opens the day's special" {
  set_time_limit(120s)
  tab = open_blank_tab()
  won = List.filled_by(11, index => `"level ` + "{index + 1}" + `":20`)
  tab.store(:local, "scores", `{"best":{` + won.join(",") + `}}`)
  tab.visit("/")
  tab.set_frame_rate(4)
  expect title(tab) == "12. Last orders"
  play(tab, "D/ C/ D/ A/ G/ F G/ D/ C/ G/")
  expect tab.is_visible("That's par. It can't be done in fewer.")
  takes_the_surprise = each(true, false)
  if takes_the_surprise {
    click_on_card(tab, "Surprise me")
    expect title(tab) == "Chef's surprise"
  }

  tab.reload()
  expect title(tab) == if takes_the_surprise { "Chef's surprise" } else { "Today's special" }
  tab.click("Menu")
  expect rating(tab, ".levels .dish:nth-child(11)") == "1 of 3 stars"
  expect rating(tab, ".levels .dish:nth-child(12)") == "3 of 3 stars"
}

test "the game still opens if the saved scores are damaged" {
  tab = open_blank_tab()
  tab.store(:local, "scores", "not scores")
  tab.visit("/")
  expect title(tab) == "1. First cut"
}

test "the menu marks each kept game that has moves, until it's won" {
  set_time_limit(120s)
  tab = open_game()
  choose(tab, "2. The far side")
  play(tab, "D E")
  choose(tab, "4. Where there's smoke")
  play(tab, "D/ A")
  reload(tab)
  expect title(tab) == "4. Where there's smoke"
  tab.click("Menu")
  expect marks(tab) == ["2. The far side", "2 moves in", "4. Where there's smoke", "2 moves in"]
  tab.click(css(".dish", showing: "4. Where there's smoke"))
  expect moves_made(tab) == "2"
  choose(tab, "2. The far side")
  play(tab, "B/ E/")
  expect tab.is_visible("Served in 4 moves")
  tab.click("Menu")
  expect pars_and_bests(tab)[1] == "Par 4, best 4"
  expect marks(tab) == ["4. Where there's smoke", "2 moves in"]
  tab.click(css(".dish", showing: "2. The far side"))
  expect moves_made(tab) == "0"
}

test "the special's mark goes at midnight, and at a reload on the next day" {
  set_time_limit(120s)
  tab = open_game()
  choose(tab, "Today's special")
  play(tab, "B")
  tab.click("Menu")
  expect marks(tab) == ["Today's special", "1 move in"]
  leave_for(tab, 24h)
  expect marks(tab).is_empty()
  reload(tab)
  tab.click("Menu")
  expect title(tab) == "The special for 2027-03-01" and marks(tab).is_empty()
}

test "a game that the rules couldn't have reached has no mark" {
  set_time_limit(120s)
  tab = open_game()
  choose(tab, "Today's special")
  play(tab, "B")
  choose(tab, "1. First cut")
  key = "kept/special 2027-03-01"
  tab.store(:local, key, tab.stored(:local, key)?.replace(`{"turn":1}`, `{"turn":1},{"turn":1}`))
  tab.click("Menu")
  expect marks(tab).is_empty()
  tab.click(css(".dish", showing: "Today's special"))
  expect moves_made(tab) == "0"
}

test "Back to the surprise gives the same cone, orders and par, as it was left" {
  set_time_limit(120s)
  tab = open_game()
  choose(tab, "Chef's surprise")
  play(tab, "B")
  left = (sides(tab), orders(tab), moves_and_par(tab))
  choose(tab, "1. First cut")
  reload(tab)
  expect title(tab) == "1. First cut"
  tab.click("Menu")
  expect marks(tab) == ["Back to the surprise", "1 move in"]
  tab.click(css(".dish", showing: "Back to the surprise"))
  expect (sides(tab), orders(tab), moves_and_par(tab)) == left
  expect moves_made(tab) == "1" and at_knife(tab) == "B"
}

test "the latest surprise is offered from its deal until it's won, and replaces the last" {
  set_time_limit(120s)
  tab = open_game()
  tab.click("Menu")
  expect not tab.is_visible("Back to the surprise")
  tab.click(css(".dish", showing: "Chef's surprise"))
  play(tab, "B")
  choose(tab, "Chef's surprise")
  latest = orders(tab)
  expect tab.stored_keys(:local).count(key => key.starts_with("kept/surprise")) == 1
  choose(tab, "1. First cut")
  choose(tab, "Back to the surprise")
  expect orders(tab) == latest and moves_made(tab) == "0"

  while tab.is_enabled("Hint") {
    tab.click("Hint")
    expect becomes_true(10s, () => tab.count(css(".suggested")) == 1)
    tab.click(css(".suggested"))
  }

  tab.click("Menu")
  expect not tab.is_visible("Back to the surprise")
  tab.click("Close")
  tab.press("r")
  tab.click("Menu")
  expect tab.is_visible("Back to the surprise") and marks(tab).is_empty()
}

test "an open menu follows another tab's games" {
  set_time_limit(120s)
  (first, second) = (open_game(), open_game())
  first.click("Menu")
  play(second, "C")
  choose(second, "Chef's surprise")
  play(second, "B C")
  expect marks(first) == ["1. First cut", "1 move in", "Back to the surprise", "2 moves in"]
}

test "tabs on different surprises keep both games, and the menu leads to the later deal" {
  set_time_limit(120s)
  (first, second) = (open_game(), open_game())
  choose(first, "Chef's surprise")
  play(first, "B")
  earlier = orders(first)
  choose(second, "Chef's surprise")
  play(second, "C D")
  reload(first)
  expect orders(first) == earlier and orders(second) != earlier and at_knife(first) == "B"
  play(first, "C")
  choose(first, "Back to the surprise")
  expect orders(first) == orders(second) and at_knife(first) == "D"
}

// Asks for a Rewind, and opens the menu before it lands.
fn open_over_a_rewind(tab: BrowserTab) {
  for key in ["backspace", "m"] { tab.press(key) }
  expect said(tab) == looking_back
}

test "an open menu marks a win that's rewound behind it" {
  tab = open_game()
  play(tab, "C/ B E/")
  open_over_a_rewind(tab)
  expect marks(tab).is_empty()
  _ = rewound(tab)
  expect marks(tab) == ["1. First cut", "1 move in"]
}

test "an open menu offers a won surprise that's rewound behind it" {
  set_time_limit(120s)
  tab = open_game()
  tab.store(:local, "kept/latest surprise", "5")
  choose(tab, "Back to the surprise")
  play(tab, "C/ A E/ C/ E/ A/ E/ B C/")
  expect moves_and_par(tab) == ["9", "8"] and card(tab) is not none
  open_over_a_rewind(tab)
  expect not tab.is_visible("Back to the surprise")
  _ = rewound(tab)
  expect tab.is_visible("Back to the surprise")
}

test "an open menu drops the mark of a game that's rewound behind it to the start" {
  set_time_limit(120s)
  tab = open_game()
  choose(tab, "11. Friday night")
  play(tab, "D")
  open_over_a_rewind(tab)
  expect marks(tab) == ["11. Friday night", "1 move in"]
  _ = rewound(tab)
  expect moves_made(tab) == "0" and marks(tab).is_empty()
}

type Event = rewind | rewind_unsaved | other_move | other_win | other_deal | midnight

// All that the open menu says, with its stars, its hats and which cone is open.
fn whole_menu(tab: BrowserTab) -> List<(Text, Text?)> {
  List.filled_by(tab.count(css(".dish")), i => {
    dish = if i < 12 { ".levels :nth-child({i + 1})" } else { ".specials :nth-child({i - 11})" }
    (tab.name_of(css("{dish}.dish")), tab.attribute(css("{dish}.dish"), "aria-current"))
  })
}

test "whatever happens behind an open menu, it says what it would if it were opened again" {
  set_time_limit(120s)
  tab = open_game()
  choose(tab, "Today's special")
  play(tab, "B")
  choose(tab, "1. First cut")
  play(tab, "C/ B")
  event = Event.all[each(0..Event.all.size)]
  if event is :rewind | :rewind_unsaved { open_over_a_rewind(tab) } else { tab.press("m") }
  before = whole_menu(tab)
  match event {
    :rewind | :rewind_unsaved => {
      tab.set_storage_full(event == :rewind_unsaved)
      _ = rewound(tab)
    }
    :other_move => play(open_game(), "E")
    :other_win => play(open_game(), "E/")
    :other_deal => choose(open_game(), "Chef's surprise")
    :midnight => leave_for(tab, 24h)
  }

  after = whole_menu(tab)
  for button in ["Close", "Menu"] { tab.click(button) }
  expect after == whole_menu(tab) and after != before
}
