// The chef's help: a hint at the best next step, or a Rewind to the mistake. Each searches a little
// at a time so that the page keeps moving, and each replaces the other.
import ./session
import ./attempts/rewind { Landing, Review }
import ./awards/scores { Scores }
import ./rules/game { Game }
import ./solver/search { Answer, Search }

const positions_per_pause = 50

// After this many, the player is told that the search is a long one.
const usual_pauses = 30

// Many Rewinds need almost no search, and would otherwise be over before they could be called off.
const rewind_delay = 200ms

// Each holds none when its search begins. A next step is undecided once that has run for longer
// than usual.
pub type Advice = next_step(Answer?) | rewind(Landing?)

pub type Hint { pub readonly game: Game, pub readonly advice: Advice }
  claim if @advice is :next_step(some(answer)) { answer.is_true_of(@game) }

pub var hint: Hint? = none

// No hint outlives the position that it's about, so none is there to come back.
tested claim if @hint is some(held) { held.game == session.game }

// Nor does one show in a game that could still earn a hat.
tested claim if @hint is not none { session.is_helped }

task forget_when_the_game_changes {
  restart on session.game

  // A Rewind changes the game too, but its words are about where it landed.
  if @hint is some(held) and held.game == session.game { return }
  forget()
}

pub fn forget() {
  consult.stop()
  @hint = none
}

pub live suggested_side: Size? = if @hint is some(hint) { hint.side() } else { none }

// The side to pick next, whether that turns to it or shaves it.
fn Hint.side(self) -> Size? {
  :next_step(some(:plan(steps))) = @advice else return none
  if steps[0] is :turn(side) { side } else { @game.spit.facing }
}

pub fn ask() {
  if session.game.status() == :cooking { consult(:hint) }
}

pub fn rewind() {
  if session.can_rewind { consult(:rewind) }
}

type Request = hint | rewind

action consult(request: Request) {
  restart if running

  session.accept_help()
  match request {
    :hint => await think()
    :rewind => await look_back()
  }
}

fn think() {
  // The chef never gives up: a hint that's left showing has a plan, or says that there's none.
  claim if succeeds and @hint is some(last) {
    last.advice is :next_step(some(:plan(_) | :impossible))
  }

  game = session.game
  @hint = Hint { game, advice: :next_step(none) }
  var search = Search(game), pauses = 0
  loop {
    answer = search.run(positions_per_pause)
    if answer != :undecided {
      @hint = Hint { game, advice: :next_step(answer) }
      return
    }

    pauses += 1
    if pauses == usual_pauses { @hint = Hint { game, advice: :next_step(answer) } }
    await sleep(4ms)
  }
}

fn look_back() {
  // Nor does a Rewind give up.
  claim if succeeds and @hint is some(last) { last.advice is :rewind(some(_)) }
  claim before session.go_back_to(step_count) {
    any Review.run(_, _) returned some(found) { found.step_count == step_count }
  }

  claim never uses Scores.record

  @hint = Hint { game: session.game, advice: :rewind(none) }
  var review = Review(session.attempt)
  await sleep(rewind_delay)
  loop {
    if review.run(positions_per_pause) is some(landing) {
      if landing.mistake is not none { session.go_back_to(landing.step_count) }
      @hint = Hint { game: session.game, advice: :rewind(landing) }
      return
    }

    await sleep(4ms)
  }
}
