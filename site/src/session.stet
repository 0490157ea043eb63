// The shift that's being played. Every change to its game goes through the rules.
import extra/undo
import ./menu/shift { Shift }
import ./rules/game { Game, Step }
import ./rules/order { Verdict }

pub var shift = Shift(:level(0))
pub var game = @shift.start

// What became of the cut, if the last step was a shave.
pub var last_cut: Verdict? = none

var history = undo.History<Game>.new()

pub live can_undo = @history.can_undo()

pub fn play(step: Step) {
  before = @game
  if not @game.play(step) { return }
  @last_cut = if step == :shave { before.verdict() } else { none }
  @history.record(before)
}

// Picking a side turns it to the knife, and picking the one that's there shaves it.
pub fn step_for(side: Size) -> Step {
  if side == @game.spit.facing { :shave } else { :turn(side) }
}

pub fn take_back() {
  if @history.undo(edit @game) { @last_cut = none }
}

pub fn start_over() {
  @game = @shift.start
  @last_cut = none
  @history.clear()
}
