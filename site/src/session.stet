// The shift that's being played. Every change to its game goes through the rules.
import ./menu/shift { Shift }
import ./rules/game { Step }

pub var shift = Shift(:level(0))
pub var game = @shift.start

pub fn play(step: Step) { _ = @game.play(step) }

// Picking a side turns it to the knife, and picking the one that's there shaves it.
pub fn step_for(side: Size) -> Step {
  if side == @game.spit.facing { :shave } else { :turn(side) }
}
