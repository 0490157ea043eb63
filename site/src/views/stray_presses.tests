import test_tabs { BrowserTab, css, wait }
import ../helpers { card, choose, is_helped, moves_made, open_game, play, rewound, title }

with test_tabs

test "a second Enter on the winning side doesn't throw away an unfinished surprise" {
  set_time_limit(120s)
  tab = open_game()
  choose(tab, "Chef's surprise")
  play(tab, "B C")
  choose(tab, "Today's special")
  play(tab, "B C A E/ D/ A/ C")
  tab.press_in("Shave C", "enter")
  wait(200ms)
  tab.press("enter")
  wait(2s)
  expect title(tab) == "Today's special" and card(tab) == "Served in 7 moves"
  tab.click("Menu")
  expect tab.texts(css(".back > *")) == ["Back to the surprise", "2 moves in"]
}

test "with reduced motion, a double click on the winning shave leaves the card and its focus" {
  set_time_limit(120s)
  tab = open_game()
  tab.set_reduced_motion(true)
  tab.resize(390, 800)
  choose(tab, "3. Trimmings")
  play(tab, "B/ D E B/")
  button = tab.bounding_box("Play again")
  tab.press("z")
  side = tab.bounding_box("Shave B")
  expect button.x < side.x + side.width - 5.0 < button.x + button.width
  tab.point_at("Shave B", side.width - 5.0, button.y + 5.0 - side.y)
  for pause in [150ms, 1s] {
    tab.pointer_down()
    tab.pointer_up()
    wait(pause)
  }

  expect card(tab) == "Served in 4 moves"
  tab.press("enter")
  expect title(tab) == "4. Where there's smoke"
}

type Means = mouse | finger | enter | space

// Presses a button of the card, or the place where it will be, and lets go after a time.
fn press_for(tab: BrowserTab, means: Means, button: Str, time: Duration) {
  (stage, box) = (tab.bounding_box(css(".stage")), tab.bounding_box(button))
  (x, y) = (box.x + 10.0 - stage.x, box.y + 10.0 - stage.y)
  match means {
    :mouse => {
      tab.point_at(css(".stage"), x, y)
      tab.pointer_down()
      wait(time)
      tab.pointer_up()
    }
    :finger => {
      tab.finger_down(css(".stage"), x, y)
      wait(time)
      tab.finger_up()
    }
    :enter | :space => {
      tab.focus(button)
      tab.key_down(means.name)
      wait(time)
      if time > 0s { tab.key_repeat(means.name) }
      tab.key_up(means.name)
    }
  }
}

test "no press that begins within half a second of a win counts, and any does after a second" {
  set_time_limit(120s)
  tab = open_game()
  tab.set_frame_rate(1)
  tab.set_reduced_motion(each(true, false))
  means = each(Means.mouse, :finger, :enter, :space)
  play(tab, "C/ B E/")
  for (delay, time) in [(0s, 0s), (490ms, 0s), (490ms, 400ms)] {
    for i in 1..=tab.count(css(".result button")) {
      for key in ["z", "s"] { tab.press(key) }
      wait(delay)
      press_for(tab, means, css(".result button:nth-child({i})"), time)
      wait(1s - delay - time)
      expect card(tab) == "Served in 3 moves" and not is_helped(tab)
      expect means is :enter | :space or tab.is_focused("Next cone")
    }
  }

  press_for(tab, means, "Next cone", 0s)
  expect title(tab) == "2. The far side"
}

test "the keys don't wait for a fresh card, and nor does a card that Undo brings back" {
  tab = open_game()
  play(tab, "C/ B E/")
  for key in ["r", "z"] { tab.press(key) }
  tab.click("Play again")
  expect moves_made(tab) == "0"
  play(tab, "C/ B E/")
  tab.press("backspace")
  expect rewound(tab).starts_with("Turning to B cost you par.")
}
