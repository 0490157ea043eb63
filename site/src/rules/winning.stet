// What it means that a game can be won. The solver's claims are stated in these terms.
import ./game { Game, Step, replayed }
import ./order { Order, is_satisfied }
import ./spit { Spit }

pub spec fn is_win(game: Game, steps: [Step]) -> Bool {
  replayed(game, steps) is some(finished) and finished.status() == :won
}

// Each turn is a move, and a shave isn't.
pub spec fn turns_in(steps: [Step]) -> Int { steps.count(step => step is :turn(_)) }

pub fn moves_in(steps: [Step]) -> Int {
  claim result == turns_in(steps)

  steps.count(step => step != :shave)
}

// The steps win, and no others win in fewer moves.
pub spec fn is_shortest_win(game: Game, steps: [Step]) -> Bool {
  is_win(game, steps) and every other: List<Step> {
    if is_win(game, other) { turns_in(steps) <= turns_in(other) }
  }
}

// The game can be won in `par` more moves, and not in fewer.
pub spec fn is_par(game: Game, par: Int) -> Bool {
  any steps: List<Step> { is_shortest_win(game, steps) and turns_in(steps) == par }
}

// No sequence of steps wins.
pub spec fn is_hopeless(game: Game) -> Bool {
  every steps: List<Step> { not is_win(game, steps) }
}

// Whether a cone can fill a line of orders in at most `moves` more moves. Unlike a list of steps,
// this doesn't depend on how the game got here.
pub spec fn can_fill(line: [Order], spit: Spit, may_shave: Bool, moves: Int) -> Bool {
  decreases (max(moves + 1, 0), if may_shave { 1 } else { 0 })

  if moves < 0 or spit.has_burnt() { return false }
  if line.size == 0 { return true }
  by_turning = any next: Spit {
    is_turned(spit, next) and can_fill(line, next, true, moves - 1)
  }

  by_turning
    or may_shave and any next: Spit {
      is_shaved(spit, next) and can_fill(line_after_shave(line, spit), next, false, moves)
    }
}

pub spec fn is_turned(before: Spit, after: Spit) -> Bool {
  after.facing != before.facing
    and after.sides.size == before.sides.size
    and every i, side in before.sides {
      after.sides[i] == if before.is_far_side(i, after.facing) { side.grilled() } else { side }
    }
}

pub spec fn is_shaved(before: Spit, after: Spit) -> Bool {
  not before.at_knife().is_bare()
    and after.facing == before.facing
    and after.sides.size == before.sides.size
    and every i, side in before.sides {
      after.sides[i] == if i == before.facing { side.shaved() } else { side }
    }
}

pub spec fn line_after_shave(line: [Order], spit: Spit) -> [Order] {
  if line.size > 0 and is_satisfied(line[0], spit.at_knife().cut()) { line[1..] } else { line }
}

pub spec fn can_win(game: Game, moves: Int) -> Bool {
  can_fill(game.waiting(), game.spit, game.allows(:shave), moves)
}

// The definition misses no way of winning that the rules allow.
pub proof fn all_wins_count(game: Game) {
  claim every steps: List<Step> {
    if is_win(game, steps) { can_win(game, turns_in(steps)) }
  }

  prove every steps: List<Step> {
    if is_win(game, steps) { can_win(game, turns_in(steps)) }
  } by {
    win_counts(game, steps)
  }
}

proof fn win_counts(game: Game, steps: [Step]) {
  claim if is_win(game, steps) { can_win(game, turns_in(steps)) }

  if steps.size > 0 and game.played(steps[0]) is some(next) {
    step_counts(game, steps[0], turns_in(steps[1..]))
    win_counts(next, steps[1..])
  }
}

proof fn step_counts(game: Game, step: Step, moves: Int) {
  claim if game.played(step) is some(next) and can_win(next, moves) {
    can_win(game, if step == :shave { moves } else { moves + 1 })
  }
}
