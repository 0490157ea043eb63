import json
import ../rules/notation { read_game, read_steps }

pub fn kept_on_level_one(steps: Str) -> KeptGame {
  KeptGame { ..KeptGame(Attempt(Cone(:level(0)))), steps: read_steps(steps) }
}

test "a game comes back, even if it's burnt" {
  steps = each("C", "C/", "C/ E", "E A")
  expect resume(Cone(:level(0)), kept_on_level_one(steps)).steps == read_steps(steps)
}

test "a game that's won, or that the rules couldn't have reached, starts afresh" {
  steps = each("C/ E/", "/", "A", "C//", "C C", "F", "E A B", "E A/", "C/ E/ A")
  expect resume(Cone(:level(0)), kept_on_level_one(steps)) == Attempt(Cone(:level(0)))
}

test "a game never comes back on another cone" {
  (first, second) = (Cone(:level(0)), Cone(:level(1)))
  other = each(
    Cone { ..first, choice: second.choice },
    Cone { ..first, start: Game(second.start.spit.sides, first.start.orders) },
    Cone { ..first, start: Game(first.start.spit.sides, second.start.orders) },
  )

  expect resume(other, kept_on_level_one("B")).steps.is_empty()
}

test "a level that doesn't exist can't be read" {
  text = json.encode(kept_on_level_one("B"))
  expect json.try_decode<KeptGame>(text.replace(`"level":0`, `"level":11`)) is not none
  expect json.try_decode<KeptGame>(text.replace(`"level":0`, `"level":12`)) is none
}
