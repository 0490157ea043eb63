// The cone that's being played. Every change to its game goes through the rules.
import storage
import tab
import time
import ./chef
import ./shelf
import ./sound
import ./attempts/attempt { Attempt }
import ./attempts/kept { KeptGame, resume }
import ./awards/hats { Hats }
import ./awards/scores { Scores }
import ./cones/cone { Choice, Cone }
import ./draw/cue { Cut, Happening }
import ./rules/game { Game, Step }
import ./rules/order { Verdict }

live scores = storage.slot("scores", Scores())
live hats = storage.slot("hats", Hats())

pub var todays_special = special_by_the_clock()

// This takes a deal, so it's read only for the stars of a special that has been won.
pub live todays_par = Cone(@todays_special).par

pub var attempt = reopened() else attempt_at(@scores.value.first_unplayed() else @todays_special)

pub live cone = @attempt.cone
pub live title = if @cone.choice == @todays_special { "Today's special" } else { @cone.title }
pub live game = @attempt.game
pub live can_undo = @attempt.can_undo()
pub live can_rewind = @attempt.can_rewind()
pub live is_helped = @attempt.is_helped()

// The last step, for the drawings to act out.
pub var happening = Happening.arrival
pub var happened_at = Clock.monotonic()

// What became of the cut, if the last step was a shave.
pub live last_cut: Verdict? = if @happening is :cut(cut) { cut.verdict } else { none }

// Whether a shave has been refused since the game last changed, or was last helped.
pub var was_shave_refused = false

pub fn play(step: Step) {
  // Every step that's played is given its own sound.
  claim if (old @game).allows(step) {
    any sound.accompany(heard) returned _ {
      if step == :shave { heard is :cut(_) } else { heard == :turn }
    }
  }

  before = @game
  if not @attempt.play(step) {
    if step == :shave { @was_shave_refused = true }
    return
  }

  @happening = happening_of(step, before)
  @happened_at = Clock.monotonic()
  sound.accompany(@happening, @game.status())
  if @game.status() == :won { record_win() }
  keep()
}

fn record_win() {
  (choice, moves) = (@cone.choice, @game.moves)
  @scores.change(it => it.record(choice, moves))
  won = @attempt
  @hats.change(it => it.record(won))
}

pub fn best_for(choice: Choice) -> Int? { @scores.value.best_for(choice) }

pub fn has_hat(choice: Choice) -> Bool { @hats.value.has(choice) }

fn happening_of(step: Step, before: Game) -> Happening {
  if step != :shave { return :turn }
  verdict = before.verdict() else panic("A side that can be shaved has a verdict.")
  :cut(Cut { side: before.spit.facing, before: before.spit.at_knife(), verdict })
}

// Picking a side turns it to the knife, and picking the one that's there shaves it.
pub fn step_for(side: Size) -> Step {
  if side == @game.spit.facing { :shave } else { :turn(side) }
}

pub fn take_back() {
  claim never uses Scores.record

  if @attempt.undo() { keep_quietly() }
}

pub fn start_over() {
  if @attempt.start_over() { keep_quietly() }
}

pub fn go_back_to(step_count: Size) {
  @attempt.go_back_to(step_count)
  keep_quietly()
}

pub fn accept_help() {
  claim @attempt.is_helped()

  @attempt.accept_help()
  @was_shave_refused = false
  shelf.keep_help(@attempt)
}

pub fn begin(choice: Choice) {
  is_behind = shelf.find(choice) is some(kept) and kept.is_later_than(@attempt)
  if choice == @cone.choice and @game.status() != :won and not is_behind { return }

  // Another tab's game may stand at the very position that a hint or Rewind is about.
  chef.forget()
  @attempt = attempt_at(choice)
  @happening = :arrival
  shelf.tidy(@todays_special)
  keep()
}

pub fn deal_surprise() {
  seed = Random.below(1_000_000_000)
  shelf.set_latest_surprise(seed)
  begin(:surprise(seed))
}

// A reload changes no game, and drops none unless it has opened another cone.
task arrive_at_the_first_cone {
  is_same_cone = shelf.left_open() is some((choice, _)) and choice == @cone.choice
  if not is_same_cone { shelf.tidy(@todays_special) }
  shelf.leave_open(KeptGame(@attempt))
}

fn reopened() -> Attempt? {
  (choice, kept) = try shelf.left_open()
  has_moves = kept is some(found) and found.moves_in() > 0
  if choice.is_special_before(@todays_special) and not has_moves { return none }
  resume(Cone(choice), kept)
}

fn attempt_at(choice: Choice) -> Attempt { resume(Cone(choice), shelf.find(choice)) }

// Follows a change that isn't a step, and so has nothing to act out. If it brings back a win,
// that's shown as it stood.
fn keep_quietly() {
  @happening = if @game.status() == :won { :arrival } else { :nothing }
  keep()
}

// Follows every change to the attempt's steps.
fn keep() {
  @was_shave_refused = false
  shelf.keep(@attempt)
}

// The day is the one on the player's own calendar.
fn special_by_the_clock() -> Choice {
  :special(time.date(Clock.now() + 1m * Window.utc_offset_minutes()))
}

// One long wait for midnight would run late if the device slept or changed its zone.
task follow_the_calendar {
  run while tab.visible

  loop {
    @todays_special = special_by_the_clock()
    await sleep(1s)
  }
}
