import test_tabs { css, open_blank_tab, wait }
import time { Date }
import ./helpers {
  card, choose, expect_shown, has_hat_on_card, hats_in_menu, leave_for, marks, moves_and_par,
  moves_made, open_game, orders, play, reload, title,
}

with test_tabs

test "the special follows the player's calendar, and a surprise is new each time" {
  set_time_limit(120s)
  tab = open_game()
  choose(tab, "Today's special")
  monday = orders(tab)
  expect tab.has_text(css("hgroup"), "2027-03-01") and monday.size == 4
  choose(tab, "Chef's surprise")
  surprise = orders(tab)
  choose(tab, "Chef's surprise")
  expect orders(tab) != surprise
  choose(tab, "Today's special")
  expect orders(tab) == monday

  // It's still Sunday in Hawaii.
  far_tab = open_blank_tab(browser: "far")
  far_tab.set_time_zone("Pacific/Honolulu")
  far_tab.visit("/")
  choose(far_tab, "Today's special")
  expect far_tab.has_text(css("hgroup"), "2027-02-28") and orders(far_tab) != monday
}

test "a menu that was left open overnight offers the new day's special" {
  set_time_limit(120s)
  tab = open_game()
  tab.click("Menu")
  leave_for(tab, 24h)
  tab.click(css(".dish", showing: "Today's special"))
  expect tab.has_text(css("hgroup"), "2027-03-02")
}

// The tests' clock starts on March 1 at 09:00 UTC. Each case has a zone, the minutes from then to
// its next midnight, and the days before and after that.
test "nothing is called today's once the player's midnight has passed, and a game goes on" {
  set_time_limit(120s)
  (zone, minutes, old_day, new_day) = each(
    ("Pacific/Honolulu", 60, "2027-02-28", "2027-03-01"),
    ("Asia/Kolkata", 570, "2027-03-01", "2027-03-02"),
    ("Pacific/Kiritimati", 60, "2027-03-01", "2027-03-02"),
  )

  is_watching = each(true, false)
  tab = open_blank_tab()
  tab.set_time_zone(zone)
  tab.store(:local, "scores", `{"best":{"special ` + old_day + `":9}}`)
  tab.visit("/")
  tab.set_frame_rate(1)
  choose(tab, "Today's special")
  play(tab, "B")
  dealt = orders(tab)
  tab.click("Menu")
  leave_for(tab, 1m * minutes - 10s)
  expect title(tab) == "Today's special" and tab.has_text(css("hgroup"), old_day)
  expect tab.texts(css(".specials [aria-current=true] small")) == ["Served in 9 moves"]

  if is_watching { wait(12s) } else { leave_for(tab, 12s) }
  expect title(tab) == "The special for {old_day}"
  expect orders(tab) == dealt and moves_made(tab) == "1"
  expect tab.texts(css(".specials small"))[0] == "One cone a day, the same for everyone"
  expect tab.count(css(".dish[aria-current=true]")) == 0
  tab.click(css(".dish", showing: "Today's special"))
  expect title(tab) == "Today's special" and tab.has_text(css("hgroup"), new_day)
}

test "a special that's finished after midnight counts for its own day, with its hat" {
  set_time_limit(120s)
  tab = open_game()
  choose(tab, "Today's special")
  play(tab, "B A C E/ D/ A/")
  leave_for(tab, 24h)
  play(tab, "C/")
  expect title(tab) == "The special for 2027-03-01"
  expect card(tab) == "Served in 7 moves" and has_hat_on_card(tab)
  expect tab.stored(:local, "scores") == `{"best":{"special 2027-03-01":7}}`
  expect tab.stored(:local, "hats") == `{"earned":[{"special":"2027-03-01"}]}`
  expect hats_in_menu(tab).is_empty()
  tab.click("Menu")
  expect tab.texts(css(".specials small"))[0] == "One cone a day, the same for everyone"
}

// The other tests of the dealer run as native code, and players get its JavaScript.
test "the browser deals the same special as the tests do" {
  set_time_limit(120s)
  tab = open_game()
  choose(tab, "Today's special")
  cone = Cone(:special(Date { year: 2027, month: 3, day: 1 }))
  expect orders(tab)
    == ["pepper onion", "pepper pepper pepper", "meat meat", "meat onion meat meat"]
  expect moves_and_par(tab) == ["0", "7"]
  expect_shown(tab, cone.start)
}

test "the special's mark goes at midnight, and at a reload on the next day" {
  set_time_limit(120s)
  tab = open_game()
  choose(tab, "Today's special")
  play(tab, "B")
  tab.click("Menu")
  expect marks(tab) == ["Today's special", "1 move in"]
  leave_for(tab, 24h)
  expect marks(tab).is_empty()
  reload(tab)
  tab.click("Menu")
  expect title(tab) == "The special for 2027-03-01" and marks(tab).is_empty()
}

test "an earlier day's special is reopened if it has a move, until another cone is opened" {
  set_time_limit(120s)
  tab = open_game()
  choose(tab, "Today's special")
  play(tab, "B")
  leave_for(tab, 24h)
  reload(tab)
  expect title(tab) == "The special for 2027-03-01" and moves_made(tab) == "1"
  expect tab.stored(:local, "kept/special 2027-03-01") is not none
  if each(true, false) {
    choose(tab, "Today's special")
    expect tab.has_text(css("hgroup"), "2027-03-02")
  } else {
    tab.click("Undo")
    reload(tab)
    expect title(tab) == "1. First cut"
  }

  expect moves_made(tab) == "0" and tab.stored(:local, "kept/special 2027-03-01") is none
}
