import test_tabs
import ./helpers { choose, click_on_card, open_game, play, reload, rewound, said }

with test_tabs

test "the sound stays off after a reload, and the game plays without it" {
  tab = open_game()
  expect tab.attribute("Sound", "aria-pressed") == "true"
  tab.click("Sound")
  tab.reload()
  expect tab.attribute("Sound", "aria-pressed") == "false"
  play(tab, "C/ E/")
  expect said(tab) == "Everyone is served."
}

pub type FakeSpeaker {}

pub FakeSpeaker is Speaker {
  fn hiss(self, _pitch: F64, _seconds: F64, _volume: F64) {}
  fn tune(self, _pitches: [F64], _delay: F64) {}
}

test "a turn starts a sound, and so does its shave" with Speaker = FakeSpeaker {} {
  tab = open_game()
  tab.click("Turn to C")
  expect Speaker.hiss.calls.size == 1 and Speaker.tune never called
  tab.click("Shave C")
  expect Speaker.hiss.calls.size == 2
  expect Speaker.tune.calls.map(call => call.args.pitches) == [bell]
}

test "a game that comes back plays no sound" with Speaker = FakeSpeaker {} {
  tab = open_game()
  play(tab, "C/ B")
  reload(tab)
  choose(tab, "2. The far side")
  choose(tab, "1. First cut")
  for key in ["r", "z", "z"] { tab.press(key) }
  expect Speaker.hiss.calls.size == 3 and Speaker.tune.calls.size == 1
  play(tab, "E")
  expect Speaker.hiss.calls.size == 4
}

test "a Rewind plays no sound, and nor does undoing it" with Speaker = FakeSpeaker {} {
  tab = open_game()
  play(tab, "C/ B")
  tab.click("Rewind")
  expect rewound(tab).starts_with("Turning to B cost you par.")
  tab.click("Undo")
  expect Speaker.hiss.calls.size == 3 and Speaker.tune.calls.size == 1
}

test "a win that's brought back plays no sound" with Speaker = FakeSpeaker {} {
  tab = open_game()
  play(tab, "C/ B E/")
  expect Speaker.hiss.calls.size == 5 and Speaker.tune.calls.size == 3
  click_on_card(tab, "Play again")
  tab.click("Undo")
  tab.press("backspace")
  expect rewound(tab).starts_with("Turning to B cost you par.")
  tab.click("Undo")
  expect said(tab) == "Everyone is served."
  expect Speaker.hiss.calls.size == 5 and Speaker.tune.calls.size == 3
}
