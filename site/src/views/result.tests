import test_tabs { css, open_blank_tab }
import ../helpers {
  can_shave, card, click_on_card, moves_and_par, open_game, play, rating, title, win_a_surprise,
}

with test_tabs

test "a win at par earns three stars, and leads on to the next level" {
  tab = open_game()
  play(tab, "C/ E/")
  expect card(tab) == "Served in 2 moves"
  expect tab.is_visible("That's par. It can't be done in fewer.")
  expect rating(tab, ".result") == "3 of 3 stars" and tab.is_focused("Next cone")
  click_on_card(tab, "Next cone")
  expect title(tab) == "2. The far side" and moves_and_par(tab) == ["0", "4"]
  expect tab.is_disabled("Undo") and tab.count(css(".result")) == 0
}

test "winning the last level offers a surprise, and a reload instead opens the day's special" {
  set_time_limit(120s)
  tab = open_blank_tab()
  won = List.filled_by(11, index => `"level ` + "{index + 1}" + `":20`)
  tab.store(:local, "scores", `{"best":{` + won.join(",") + `}}`)
  tab.visit("/")
  tab.set_frame_rate(4)
  expect title(tab) == "12. Last orders"
  play(tab, "D/ C/ D/ A/ G/ F G/ D/ C/ G/")
  expect tab.is_visible("That's par. It can't be done in fewer.")
  takes_the_surprise = each(true, false)
  if takes_the_surprise {
    click_on_card(tab, "Surprise me")
    expect title(tab) == "Chef's surprise"
  }

  tab.reload()
  expect title(tab) == if takes_the_surprise { "Chef's surprise" } else { "Today's special" }
  tab.click("Menu")
  expect rating(tab, ".levels .dish:nth-child(11)") == "1 of 3 stars"
  expect rating(tab, ".levels .dish:nth-child(12)") == "3 of 3 stars"
}

test "a card that's brought back doesn't wait for a cut to fall, or take the focus from Undo" {
  set_time_limit(120s)
  tab = open_game()
  if each(true, false) { play(tab, "C/ E/") } else { win_a_surprise(tab) }
  click_on_card(tab, "Play again")
  tab.press_in("Undo", "enter")
  expect card(tab) is not none and tab.count(css(".veil.fresh")) == 0
  tab.press("enter")
  expect card(tab) is none and can_shave(tab)
  tab.press("s")
  expect tab.count(css(".veil.fresh")) == 1 and tab.is_focused(css(".result .primary"))
}
