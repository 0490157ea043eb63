// One try at a cone: its game, and the steps that led there, which Undo takes back.
import ../cones/cone { Cone }
import ../rules/game { Game, Step, replayed }
import ./help { Help, help_after }

// `abandoned` has the steps from before a Start over or a Rewind, for as long as Undo can bring
// them back.
pub type Attempt {
  pub readonly cone: Cone,
  pub readonly steps: List<Step>,
  pub readonly game: Game,
  pub readonly abandoned: List<Step>?,
  pub readonly help: Help,
}
  // The game is always one that the rules reach from this cone's start.
  claim replayed(@cone.start, @steps) == @game
  claim if @abandoned is some(left) { replayed(@cone.start, left) is not none }

  // Help is only ever set aside between a Start over and the next step.
  claim if @help is :set_aside(_) { @steps.is_empty() and @abandoned is not none }

pub fn Attempt.new(take cone: Cone) -> Attempt {
  claim result.cone == cone and result.steps.is_empty() and not result.can_undo()
  claim result.help == :unhelped

  Attempt { game: cone.start, cone, steps: [], abandoned: none, help: :unhelped }
}

// The attempt that has taken these steps, or none if one of them isn't allowed.
pub fn Attempt.after(cone: Cone, steps: [Step], is_helped: Bool) -> Attempt? {
  claim (result is none) == (replayed(cone.start, steps) is none)
  claim if result is some(attempt) {
    attempt.cone == cone and attempt.steps == steps and attempt.abandoned is none
  }

  claim if result is some(attempt) { attempt.is_helped() == is_helped }

  Attempt {
    cone,
    steps,
    game: try cone.start.after(steps),
    abandoned: none,
    help: if is_helped { :helped(:before_last_step) } else { :unhelped },
  }
}

// The game as it stood after this many of the steps.
pub fn Attempt.game_after(self, count: Size) -> Game {
  require count <= @steps.size
  claim replayed(@cone.start, @steps[..count]) == result

  @cone.start.after(@steps[..count]) else panic("These steps have been played before.")
}

pub fn Attempt.is_helped(self) -> Bool { @help is :helped(_) }

pub fn Attempt.accept_help(edit self) {
  claim @is_helped() and identical(self, Attempt { ..old self, help: @help })
  claim @help.came_before_last_step() == (old @help).came_before_last_step()

  @help = help_after(@help, :asked)
}

// Returns false, and changes nothing, if the step isn't allowed.
pub fn Attempt.play(edit self, step: Step) -> Bool {
  claim result == (old @game).allows(step) and @cone == old @cone
  claim @is_helped() == (old self).is_helped()
  claim if result { @help.came_before_last_step() == @is_helped() }
  claim if result {
    (old @game).played(step) == @game and @steps == old @steps + [step] and @abandoned is none
  } else {
    identical(self, old self)
  }

  proof one_more_step(@cone.start, @steps, step)
  if not @game.play(step) { return false }
  @steps.push(step)
  @abandoned = none
  @help = help_after(@help, :step)
  true
}

pub fn Attempt.can_undo(self) -> Bool { not @steps.is_empty() or @abandoned is not none }

// Takes back a Start over or a Rewind, or else the last step. Returns false if there's none.
pub fn Attempt.undo(edit self) -> Bool {
  claim result == (old self).can_undo() and @cone == old @cone and @abandoned is none
  claim if (old @abandoned) is some(left) {
    @steps == left and @is_helped() == (old @help != :unhelped)
  } else if result {
    @steps == (old @steps)[..old @steps.size - 1] and @is_helped() == (old self).is_helped()
  } else {
    identical(self, old self)
  }

  if not @can_undo() { return false }
  steps = if @abandoned is some(left) { left[..] } else { @steps[..@steps.size - 1] }
  if @steps.last() is some(last) {
    proof one_more_step(@cone.start, steps, last)
  }

  // So the panic below never happens.
  prove replayed(@cone.start, steps) is not none
  @game = @cone.start.after(steps) else panic("These steps have been played before.")
  @steps = steps
  @abandoned = none
  @help = help_after(@help, :undo)
  true
}

// Returns false, and changes nothing, if no move has been made.
pub fn Attempt.start_over(edit self) -> Bool {
  claim result == not (old @steps).is_empty() and @cone == old @cone and @steps.is_empty()
  claim if not result { identical(self, old self) }
  claim if result {
    @abandoned == old @steps and (@help != :unhelped) == (old self).is_helped()
  }

  // Only starting afresh after a win clears the help.
  claim @is_helped() == ((old self).is_helped() and not (result and (old @game).status() == :won))

  if @steps.is_empty() { return false }
  was_won = @game.status() == :won
  @go_back_to(0)
  if was_won { @help = help_after(@help, :start_over_after_win) }
  true
}

pub fn Attempt.is_won_at_par(self) -> Bool { @game.status() == :won and @game.moves <= @cone.par }

pub fn Attempt.earns_hat(self) -> Bool {
  claim result
    == (@game.status() == :won and @game.moves <= @cone.par and not @help.came_before_last_step())

  @help.earns_hat(@is_won_at_par())
}

pub fn Attempt.can_rewind(self) -> Bool { not @steps.is_empty() and not @is_won_at_par() }

// Takes back all but the first `step_count` steps.
pub fn Attempt.go_back_to(edit self, step_count: Size) {
  require step_count < @steps.size
  claim @steps == (old @steps)[..step_count] and @cone == old @cone and @help == old @help
  claim @abandoned == old @steps

  game = @game_after(step_count)
  @abandoned = @steps
  @steps.truncate(step_count)
  @game = game
}

type Exit = start_over | rewind(step_count: Size)

// This is here for its claims: leaving a game by mistake, won or not, costs the player nothing,
// and shakes off no help.
fn left_and_undone(attempt: Attempt, exit: Exit, has_hint_between: Bool) -> Attempt {
  require attempt.steps.size > if exit is :rewind(step_count) { step_count } else { 0 }
  claim result.cone == attempt.cone and result.steps == attempt.steps
  claim result.game == attempt.game and result.earns_hat() == attempt.earns_hat()
  claim result.is_helped() == (attempt.is_helped() or has_hint_between)

  var later = attempt
  match exit {
    :start_over => _ = later.start_over()
    :rewind(step_count) => later.go_back_to(step_count)
  }

  if has_hint_between { later.accept_help() }
  _ = later.undo()
  later
}

proof fn one_more_step(start: Game, steps: [Step], step: Step) {
  claim replayed(start, steps + [step])
    == if replayed(start, steps) is some(game) { game.played(step) } else { none }

  if steps.size > 0 and start.played(steps[0]) is some(next) {
    one_more_step(next, steps[1..], step)
  }
}
