import ./notation { after_steps, read_game, read_side, read_steps }

fn sample() -> Game {
  read_game(["mm1 p1", "om2 mp2", "mo1 m2", "pp1 mm1", "m o"], "mp pm")
}

fn played(steps: Str) -> Game { after_steps(sample(), steps) }

test "the two sides opposite the knife face the grill" {
  expect read_game(["m", "m", "m"], "m").spit.far_sides(1) == [0, 2]
  expect sample().spit.far_sides(0) == [2, 3]
  expect sample().spit.far_sides(2) == [0, 4]
  expect read_game(["m"; 7], "m").spit.far_sides(6) == [2, 3]
}

test "a turn cooks the far sides, and counts as a move" {
  game = played("B")
  expect game.spit.sides == ["mm1 p1", "om2 mp2", "mo1 m2", "pp2 mm2", "m1 o1"].map(read_side)
  expect game.moves == 1 and game.plates.is_empty()
}

test "a shave is part of its turn's move, and can't come first or twice" {
  expect played("B/").moves == 1
  expect not sample().allows(:shave) and not played("B/").allows(:shave)
}

test "a turn has to bring another side of the cone to the knife" {
  expect not sample().allows(:turn(0)) and not sample().allows(:turn(5))
}

test "a cut that only suits someone further back is thrown away" {
  game = played("B D/")
  expect game.plates.is_empty() and game.spit.sides[3] == read_side("p m")
}

test "filling the last order wins, and ends the game" {
  game = played("B/ D/")
  expect game.status() == :won and game.moves == 2
  expect not game.allows(:turn(0))
}

test "a burnt piece ends the game, even with the last order at the knife" {
  game = after_steps(read_game(["m", "m2", "m3"], "m"), "B")
  expect game.status() == :burnt and not game.allows(:shave)
}

test "a bare side can't be shaved" {
  expect read_game(["m", "-", "m"], "m").after(read_steps("B/")) is none
}
