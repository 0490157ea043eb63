import ../rules/notation { read_game, read_steps }

// The attempt after steps that are written as in "C B/", all of which have to be allowed.
pub fn attempt_after(cone: Cone, steps: Str, is_helped: Bool = false) -> Attempt {
  Attempt.after(cone, read_steps(steps), is_helped) else panic("Not allowed.")
}

// Nothing is left on this cone to burn, so the turns can go on for ever.
test "Undo takes back every step of a very long game" {
  set_time_limit(120s)
  start = read_game(["-", "-", "-"], "m")
  var attempt = Attempt(Cone { ..Cone(:level(0)), start })
  for turn in 1..=1100 { expect attempt.play(:turn(turn % 3)) }
  for moves in reverse 0..1100 { expect attempt.undo() and attempt.game.moves == moves }
  expect attempt.game == start and not attempt.undo()
}
