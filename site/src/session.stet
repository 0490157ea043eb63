// The game in play. Every change to it goes through the rules.
import ./calendar
import ./chef
import ./first_cone { arrive_at, first_attempt }
import ./records
import ./shelf
import ./sound
import ./attempts/attempt { Attempt }
import ./attempts/kept { resume }
import ./awards/scores { Scores }
import ./cones/cone { Choice, Cone }
import ./draw/cue { Cut, Happening }
import ./rules/game { Game, Step }
import ./rules/order { Verdict }

pub var attempt = first_attempt()

task arrive_at_the_first_cone { arrive_at(@attempt) }

pub live cone = @attempt.cone

pub live title = if @cone.choice == calendar.todays_special {
  "Today's special"
} else {
  @cone.title
}

pub live game = @attempt.game
pub live can_undo = @attempt.can_undo()
pub live can_rewind = @attempt.can_rewind()
pub live is_helped = @attempt.is_helped()

// The latest change to the game, for the drawings to act out.
pub var happening = Happening.cone_opened
pub var happened_at = Clock.monotonic()

// What became of the cut, if the last step was a shave.
pub live last_cut: Verdict? = if @happening is :cut(cut) { cut.verdict } else { none }

// Whether the game was won by the step that has just been played, and not brought back by Undo.
pub live is_just_won = @game.status() == :won and @happening is :cut(_)

// Whether a shave has been refused since the game last changed, or was last helped.
pub var was_shave_refused = false

pub fn play(step: Step) {
  // Every step that's played is given its own sound.
  claim if (old @game).allows(step) {
    any sound.accompany(heard) returned _ {
      if step == :shave { heard is :cut(_) } else { heard == :turn }
    }
  }

  before = @game
  if not @attempt.play(step) {
    if step == :shave { @was_shave_refused = true }
    return
  }

  show(happening_of(step, before))
  sound.accompany(@happening, @game.status())
  if @game.status() == :won { records.record_win(@attempt) }
  shelf.keep(@attempt)
}

fn happening_of(step: Step, before: Game) -> Happening {
  if step != :shave { return :turn }
  verdict = before.verdict() else panic("A side that can be shaved has a verdict.")
  :cut(Cut { side: before.spit.facing, before: before.spit.at_knife(), verdict })
}

// Picking a side turns it to the knife, and picking the one that's there shaves it.
pub fn step_for(side: Size) -> Step {
  if side == @game.spit.facing { :shave } else { :turn(side) }
}

pub fn take_back() {
  claim never uses Scores.record

  if not @attempt.undo() { return }
  show(if @game.status() == :won { :win_brought_back } else { :taken_back })
  shelf.keep(@attempt)
}

pub fn start_over() {
  if not @attempt.start_over() { return }
  show(:taken_back)
  shelf.keep(@attempt)
}

pub fn go_back_to(step_count: Size) {
  @attempt.go_back_to(step_count)
  show(:taken_back)
  shelf.keep(@attempt)
}

pub fn accept_help() {
  claim @attempt.is_helped()

  @attempt.accept_help()
  @was_shave_refused = false
  shelf.keep_help(@attempt)
}

pub fn begin(choice: Choice) {
  kept = shelf.find(choice)
  is_behind = kept is some(found) and found.is_later_than(@attempt)
  if choice == @cone.choice and @game.status() != :won and not is_behind { return }

  // Another tab's game may stand at the very position that a hint or Rewind is about.
  chef.forget()
  @attempt = resume(Cone(choice), kept)
  show(:cone_opened)
  shelf.tidy(calendar.todays_special)
  shelf.keep(@attempt)
}

pub fn deal_surprise() {
  seed = Random.below(1_000_000_000)
  shelf.set_latest_surprise(seed)
  begin(:surprise(seed))
}

// Tells the screen of a change to the game. A refused shave was about the game as it was.
fn show(take change: Happening) {
  @happening = change
  @happened_at = Clock.monotonic()
  @was_shave_refused = false
}
