import ./rules/notation { after_steps, read_game }
import ./solver/search { solve }

fn after(sides: [Str], steps: Str) -> Game { after_steps(read_game(sides, "p"), steps) }

test "a cut that isn't done is warned of, and is scrap if it's shaved anyway" {
  sides = ["m", "pp1", "m"]
  expect commentary(after(sides, "B"), none) == "Side B has what Mira wants, but it isn't done yet."
  expect commentary(after(sides, "B/"), :not_done)
    .starts_with("That cut wasn't done, so it's scrap.")
}

test "both sides are named if both burn" {
  expect commentary(after(["m3", "p", "m3"], "B"), none).starts_with("Sides A and C burnt")
}

test "a shave that's refused has a reason" {
  sides = ["mm", "p2", "-"]
  expect why_no_shave(after(sides, "")) == "A shave has to follow a turn."
  expect why_no_shave(after(["mm", "p", "-"], "C A/")) == "Only one shave can follow a turn."
  expect why_no_shave(after(sides, "C")) == "Side C has nothing left to shave."
  expect why_no_shave(after(sides, "C A")) == "It's too late to shave."
  expect why_no_shave(after(sides, "B/")) == "There's no need to shave."
}

fn advice_after(sides: [Str], steps: Str) -> Text {
  game = after(sides, steps)
  :plan(plan) = solve(game, 1000) else panic("It can be won.")
  advice_in_words(game, :plan(plan))
}

test "a hint says not to shave a cut that needs more time at the grill" {
  expect advice_after(["-", "p1", "-"], "B")
    == "Don't shave. Turn to A. You can finish in 3 moves in all."
}

test "a hint mentions shaving only while the side can be shaved" {
  sides = ["m", "p2", "-"]
  expect advice_after(sides, "") == "Turn to B. You can finish in 1 move in all."
  expect advice_after(sides, "B") == "Shave B. You can finish in 1 move in all."
  expect advice_after(sides, "C") == "Turn to B. You can finish in 2 moves in all."
  expect advice_after(["-", "p1", "m"], "C/") == "Turn to B. You can finish in 2 moves in all."
}
