import random
import ../cones/cone { Cone }
import ../cones/levels { levels }
import ../rules/game { Game }
import ../rules/notation { read_game }
import ../solver/search { solve }
import ./attempt { attempt_after }

fn landing_of(attempt: Attempt) -> Landing {
  var review = Review(attempt)
  loop {
    if review.run(50) is some(landing) { return landing }
  }
}

fn attempt_on(level: Size, steps: Str) -> Attempt { attempt_after(Cone(:level(level - 1)), steps) }

test "a turn and its shave are separate steps" {
  expect landing_of(attempt_on(2, "D/ E/ B/"))
    == Landing { step_count: 3, mistake: :shave, goal: :win, finish: 4 }
}

test "a lost game goes back only as far as any win, and from there to par" {
  expect landing_of(attempt_on(11, "E/ F B/ F/"))
    == Landing { step_count: 5, mistake: :turn(5), goal: :win, finish: 10 }
  expect landing_of(attempt_on(11, "E/ F B/"))
    == Landing { step_count: 2, mistake: :turn(5), goal: :par, finish: 9 }
  expect landing_of(attempt_on(11, "E/"))
    == Landing { step_count: 2, mistake: none, goal: :par, finish: 9 }
}

pub fn best_finish(game: Game) -> Int? {
  answer = solve(game, 100_000)
  expect answer != :undecided
  if answer is :plan(steps) { game.moves + moves_in(steps) } else { none }
}

// The plain version does as a player would have to: it asks for a hint after each Undo.
fn landing_by_undoing(take attempt: Attempt) -> Landing {
  goal: Goal = if best_finish(attempt.game) is none { :win } else { :par }
  var mistake: Step? = none
  loop {
    if best_finish(attempt.game) is some(finish) and (goal == :win or finish == attempt.cone.par) {
      return Landing { step_count: attempt.steps.size, mistake, goal, finish }
    }

    mistake = attempt.steps.last()
    expect attempt.undo()
  }
}

// Mostly follows the best plan while there is one, and otherwise plays at random.
fn stray_attempt(level: Size, seed: Int) -> Attempt {
  var rng = random.new(seed), attempt = Attempt(Cone(:level(level)))
  for _ in 0..rng.between(1, 16) {
    var step = if rng.chance(0.3) {
      Step.shave
    } else {
      :turn(rng.below(attempt.game.spit.sides.size))
    }

    if rng.chance(0.7) and solve(attempt.game, 100) is :plan([best, ..]) { step = best }
    _ = attempt.play(step)
  }

  attempt
}

test "a Rewind lands where asking for a hint after each Undo would" {
  set_time_limit(120s)
  var lost = 0, over_par = 0, on_course = 0
  for level in 0..levels.size {
    for seed in 0..20 {
      attempt = stray_attempt(level, 100 * level + seed)
      landing = landing_of(attempt)
      expect landing == landing_by_undoing(attempt)
      if landing.mistake is none {
        on_course += 1
      } else if landing.goal == :win {
        lost += 1
      } else {
        over_par += 1
      }
    }
  }

  expect lost >= 10 and over_par >= 10 and on_course >= 10
}

// Turning to B or E cooks only bare sides, so it can go on for ever.
test "a very long game takes only a few searches" {
  start = read_game(["m2", "-", "-", "-", "-"], "m")
  attempt = attempt_after(Cone { ..Cone(:level(0)), start, par: 2 }, "B E ".repeat(2500))
  var review = Review(attempt)
  for _ in 0..14 { _ = review.run(50) }
  expect review.run(50) == Landing { step_count: 1, mistake: :turn(4), goal: :par, finish: 2 }
}
