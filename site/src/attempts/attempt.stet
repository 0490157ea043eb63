// One try at a cone: its game, and the steps that led there, which Undo takes back.
import ../awards/hats { earns_hat }
import ../cones/cone { Cone }
import ../rules/game { Game, Step, replayed }

// A game as it was before a Start over or a Rewind.
pub data Abandoned { steps: List<Step>, is_helped: Bool }

// `abandoned` is held for as long as Undo can bring it back. `was_last_step_helped` is whether
// help came before the latest step that was played, since a win can come back after a later hint.
pub type Attempt {
  pub readonly cone: Cone,
  pub readonly steps: List<Step>,
  pub readonly game: Game,
  pub readonly abandoned: Abandoned?,
  pub readonly is_helped: Bool,
  pub readonly was_last_step_helped: Bool,
}
  // The game is always one that the rules reach from this cone's start.
  claim replayed(@cone.start, @steps) == @game
  claim if @abandoned is some(left) { replayed(@cone.start, left.steps) is not none }

pub fn Attempt.new(take cone: Cone) -> Attempt {
  claim result.cone == cone and result.steps.is_empty() and not result.can_undo()
  claim not result.is_helped

  Attempt {
    game: cone.start,
    cone,
    steps: [],
    abandoned: none,
    is_helped: false,
    was_last_step_helped: false,
  }
}

// The attempt that has taken these steps, or none if one of them isn't allowed.
pub fn Attempt.after(cone: Cone, steps: [Step], is_helped: Bool) -> Attempt? {
  claim (result is none) == (replayed(cone.start, steps) is none)
  claim if result is some(attempt) {
    attempt.cone == cone and attempt.steps == steps and attempt.abandoned is none
  }

  claim if result is some(attempt) { attempt.is_helped == is_helped }

  Attempt {
    cone,
    steps,
    game: try cone.start.after(steps),
    abandoned: none,
    is_helped,
    was_last_step_helped: is_helped,
  }
}

// The game as it stood after this many of the steps.
pub fn Attempt.game_after(self, count: Size) -> Game {
  require count <= @steps.size
  claim replayed(@cone.start, @steps[..count]) == result

  @cone.start.after(@steps[..count]) else panic("These steps have been played before.")
}

pub fn Attempt.accept_help(edit self) {
  claim identical(self, Attempt { ..old self, is_helped: true })

  @is_helped = true
}

// Returns false, and changes nothing, if the step isn't allowed.
pub fn Attempt.play(edit self, step: Step) -> Bool {
  claim result == (old @game).allows(step) and @cone == old @cone
  claim @is_helped == old @is_helped
  claim if result { @was_last_step_helped == @is_helped }
  claim if result {
    (old @game).played(step) == @game and @steps == old @steps + [step] and @abandoned is none
  } else {
    identical(self, old self)
  }

  proof one_more_step(@cone.start, @steps, step)
  if not @game.play(step) { return false }
  @steps.push(step)
  @abandoned = none
  @was_last_step_helped = @is_helped
  true
}

pub fn Attempt.can_undo(self) -> Bool { not @steps.is_empty() or @abandoned is not none }

// Takes back a Start over or a Rewind, or else the last step. Returns false if there's none.
pub fn Attempt.undo(edit self) -> Bool {
  claim result == (old self).can_undo() and @cone == old @cone and @abandoned is none
  claim if (old @abandoned) is some(left) {
    @steps == left.steps and @is_helped == (old @is_helped or left.is_helped)
  } else if result {
    @steps == (old @steps)[..old @steps.size - 1] and @is_helped == old @is_helped
  } else {
    identical(self, old self)
  }

  if not @can_undo() { return false }
  steps = if @abandoned is some(left) { left.steps[..] } else { @steps[..@steps.size - 1] }
  if @steps.last() is some(last) {
    proof one_more_step(@cone.start, steps, last)
  }

  // So the panic below never happens.
  prove replayed(@cone.start, steps) is not none
  @game = @cone.start.after(steps) else panic("These steps have been played before.")
  @steps = steps
  if @abandoned.take() is some(left) and left.is_helped { @is_helped = true }
  true
}

// Returns false, and changes nothing, if no move has been made.
pub fn Attempt.start_over(edit self) -> Bool {
  claim result == not (old @steps).is_empty() and @cone == old @cone and @steps.is_empty()
  claim if not result { identical(self, old self) }
  claim if result {
    @abandoned == Abandoned { steps: old @steps, is_helped: old @is_helped }
  }

  // Only starting afresh after a win clears the help.
  claim @is_helped == (old @is_helped and not (result and (old @game).status() == :won))

  if @steps.is_empty() { return false }
  was_won = @game.status() == :won
  @go_back_to(0)
  if was_won { @is_helped = false }
  true
}

pub fn Attempt.is_won_at_par(self) -> Bool { @game.status() == :won and @game.moves <= @cone.par }

pub fn Attempt.can_rewind(self) -> Bool { not @steps.is_empty() and not @is_won_at_par() }

// Takes back all but the first `step_count` steps.
pub fn Attempt.go_back_to(edit self, step_count: Size) {
  require step_count < @steps.size
  claim @steps == (old @steps)[..step_count] and @cone == old @cone and @is_helped == old @is_helped
  claim @abandoned == Abandoned { steps: old @steps, is_helped: old @is_helped }

  game = @game_after(step_count)
  @abandoned = Abandoned { steps: @steps, is_helped: @is_helped }
  @steps.truncate(step_count)
  @game = game
}

type Exit = start_over | rewind(step_count: Size)

// This is here for its claims: leaving a game by mistake, won or not, costs the player nothing,
// and shakes off no help.
fn left_and_undone(attempt: Attempt, exit: Exit, has_hint_between: Bool) -> Attempt {
  require attempt.steps.size > if exit is :rewind(step_count) { step_count } else { 0 }
  claim result.cone == attempt.cone and result.steps == attempt.steps
  claim result.game == attempt.game and earns_hat(result) == earns_hat(attempt)
  claim result.is_helped == (attempt.is_helped or has_hint_between)

  var later = attempt
  match exit {
    :start_over => _ = later.start_over()
    :rewind(step_count) => later.go_back_to(step_count)
  }

  if has_hint_between { later.accept_help() }
  _ = later.undo()
  later
}

proof fn one_more_step(start: Game, steps: [Step], step: Step) {
  claim replayed(start, steps + [step])
    == if replayed(start, steps) is some(game) { game.played(step) } else { none }

  if steps.size > 0 and start.played(steps[0]) is some(next) {
    one_more_step(next, steps[1..], step)
  }
}
