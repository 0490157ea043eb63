import json
import time { Date }
import ../attempts/attempt { attempt_after }
import ../cones/cone { Cone }

// Level 1's cone stands in for each choice's own.
fn attempt_of(choice: Choice, steps: Str, is_helped: Bool) -> Attempt {
  attempt_after(Cone { ..Cone(:level(0)), choice }, steps, is_helped: is_helped)
}

test "only a win at par without help earns a hat" {
  (steps, is_helped) = (each("", "C/ E", "E A", "C/ B E/", "C/ E/"), each(false, true))
  var hats = Hats()
  hats.record(attempt_of(:level(0), steps, is_helped))
  expect hats.has(:level(0)) == (steps == "C/ E/" and not is_helped) and not hats.has(:level(1))
}

// Players' browsers hold text like this, so an entry that's renamed would lose their hats.
test "the hats of levels and specials are saved, and a surprise's isn't" {
  var hats = Hats()
  for choice in [Choice.level(0), :surprise(1), :special(Date { year: 2027, month: 1, day: 9 })] {
    hats.record(attempt_of(choice, "C/ E/", false))
  }

  expect json.encode(hats) == `{"earned":[{"level":0},{"special":"2027-01-09"}]}`
}
