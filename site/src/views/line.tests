import test_tabs { BrowserTab, css }
import ../helpers { choose, hue_of, open_game, play, reload }

with test_tabs

// The letter of the ingredient that a picture on the first ticket shows.
fn pictured(tab: BrowserTab, row: Int) -> Str {
  hue_of(tab.color_at(css(".ticket:first-child li:nth-child({row}) canvas"), 8.0, 16.0))
}

test "a ticket's pictures match its words, and follow a change of level" {
  tab = open_game()
  expect [pictured(tab, 1), pictured(tab, 2)] == ["m", "p"]
  choose(tab, "3. Trimmings")
  expect [pictured(tab, 1), pictured(tab, 2), pictured(tab, 3)] == ["o", "p", "m"]
}

test "a ticket is stamped as it's served, and not again when its game comes back" {
  tab = open_game()
  play(tab, "C/")
  expect tab.count(css(".stamp.fresh")) == 1 and tab.count(css(".rail.still")) == 0
  if each(true, false) {
    reload(tab)
  } else {
    choose(tab, "2. The far side")
    choose(tab, "1. First cut")
  }

  expect tab.count(css(".still .stamp")) == 1 and tab.count(css(".stamp.fresh")) == 0
  play(tab, "E/")
  expect tab.texts(css(".ticket:has(.fresh) h3")) == ["Otto"]
}

test "a win that's brought back has its tickets stamped already" {
  tab = open_game()
  play(tab, "C/ E/")
  for key in ["r", "z"] { tab.press(key) }
  expect tab.count(css(".still .stamp")) == 2 and tab.count(css(".stamp.fresh")) == 0
}
