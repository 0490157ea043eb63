import ./rules/notation { read_game, read_steps }

fn after(sides: [Str], steps: Str) -> Game {
  read_game(sides, "p").after(read_steps(steps)) else panic("Not allowed.")
}

test "a cut that isn't done is warned of, and is scrap if it's shaved anyway" {
  sides = ["m", "pp1", "m"]
  expect commentary(after(sides, "B"), none) == "Side B has what Mira wants, but it isn't done yet."
  expect commentary(after(sides, "B/"), :not_done)
    .starts_with("That cut wasn't done, so it's scrap.")
}

test "both sides are named if both burn" {
  expect commentary(after(["m3", "p", "m3"], "B"), none).starts_with("Sides A and C burnt")
}
