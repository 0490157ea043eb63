import test_tabs { css, open_blank_tab }
import ./helpers {
  choose, click_on_card, leave_for, open_game, pars_and_bests, play, rating, title,
}

with test_tabs

test "the menu keeps the best win, and a reload goes on from the next level" {
  tab = open_game()
  play(tab, "B C/ E/")
  expect rating(tab, ".result") == "2 of 3 stars" and tab.is_visible("It can be done in 2.")
  click_on_card(tab, "Play again")
  play(tab, "C/ E/")
  click_on_card(tab, "Play again")
  play(tab, "B C/ E/")
  tab.reload()
  expect title(tab) == "2. The far side"
  tab.click("Menu")
  expect pars_and_bests(tab)[..2] == ["Par 2, best 2", "Par 4"]
  expect rating(tab, ".levels .dish:nth-child(1)") == "3 of 3 stars"
  expect rating(tab, ".levels .dish:nth-child(2)") == "0 of 3 stars"
}

test "wins in two tabs are both kept" {
  set_time_limit(120s)
  (first, second) = (open_game(), open_game())
  choose(second, "3. Trimmings")
  play(second, "B/ D E")
  play(first, "C/ E/")
  play(second, "B/")
  first.click("Menu")
  expect pars_and_bests(first)[..3] == ["Par 2, best 2", "Par 4", "Par 4, best 4"]
}

test "a special's best shows on its own day, and on no other" {
  set_time_limit(120s)
  tab = open_game()
  choose(tab, "Today's special")
  play(tab, "B C A E/ D/ A/ C/")
  tab.click("Menu")
  expect tab.texts(css(".specials small"))[0] == "Served in 7 moves"
  expect tab.stored(:local, "scores") == `{"best":{"special 2027-03-01":7}}`

  // The same browser, on the day before.
  far_tab = open_blank_tab()
  far_tab.set_time_zone("Pacific/Honolulu")
  far_tab.visit("/")
  far_tab.click("Menu")
  expect far_tab.stored(:local, "scores") == tab.stored(:local, "scores")
  expect far_tab.texts(css(".specials small"))[0] == "One cone a day, the same for everyone"
}

// The pars on these two days are 7 and 8.
test "a won special has stars in the menu, by its own day's par" {
  set_time_limit(120s)
  tab = open_game()
  tab.click("Menu")
  expect tab.count(css(".specials .stars")) == 0
  for (best, count) in [(10, 1), (8, 2), (7, 3)] {
    tab.store(
      :local,
      "scores",
      `{"best":{"special 2027-03-02":8,"special 2027-03-01":` + "{best}" + `}}`,
    )
    expect rating(tab, ".specials") == "{count} of 3 stars"
  }

  leave_for(tab, 24h)
  expect rating(tab, ".specials") == "3 of 3 stars"
}

test "a game that's burnt or left unfinished gets no score" {
  tab = open_game()
  play(tab, "E A")
  tab.click("Start over")
  play(tab, "C/ E")
  tab.click("Menu")
  expect pars_and_bests(tab)[0] == "Par 2" and tab.count(css(".result")) == 0
}

test "the game still opens if the saved scores are damaged" {
  tab = open_blank_tab()
  tab.store(:local, "scores", "not scores")
  tab.visit("/")
  expect title(tab) == "1. First cut"
}
