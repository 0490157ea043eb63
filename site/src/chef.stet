// The chef's help: a hint at the best next step, or a Rewind to the mistake. Each searches a little
// at a time so that the page keeps moving, and each replaces the other.
import ./session
import ./attempts/advice { Advice }
import ./attempts/rewind { Review }
import ./awards/scores { Scores }
import ./rules/game { Game }
import ./rules/winning { is_hopeless, is_shortest_win }
import ./solver/search { Search }

const positions_per_pause = 50

// After this many, the player is told that the search is a long one.
const usual_pauses = 30

// Many Rewinds need almost no search, and would otherwise be over before they could be called off.
const rewind_delay = 200ms

// The chef's advice, and the position that it's about.
pub type Remark { pub readonly game: Game, pub readonly advice: Advice }
  claim if @advice is :plan(steps) { is_shortest_win(@game, steps) }
  claim if @advice == :no_way { is_hopeless(@game) }

pub var remark: Remark? = none

// No remark outlives the position that it's about, so none is there to come back.
tested claim if @remark is some(held) { held.game == session.game }

// Nor does one show in a game that could still earn a hat.
tested claim if @remark is not none { session.is_helped }

task forget_when_the_game_changes {
  restart on session.game

  // A Rewind changes the game too, but its words are about where it landed.
  if @remark is some(held) and held.game == session.game { return }
  forget()
}

pub fn forget() {
  consult.stop()
  @remark = none
}

pub live suggested_side: Size? = if @remark is some(remark) { remark.side() } else { none }

// The side to pick next, whether that turns to it or shaves it.
fn Remark.side(self) -> Size? {
  :plan(steps) = @advice else return none
  if steps[0] is :turn(side) { side } else { @game.spit.facing }
}

pub fn hint() {
  if session.game.status() == :cooking { consult(:hint) }
}

pub fn rewind() {
  if session.can_rewind { consult(:rewind) }
}

type Request = hint | rewind

action consult(request: Request) {
  restart if running

  session.accept_help()
  match request {
    :hint => await think()
    :rewind => await look_back()
  }
}

fn think() {
  // The chef never gives up: a hint that's left showing has a plan, or says that there's none.
  claim if succeeds and @remark is some(last) { last.advice is :plan(_) | :no_way }

  game = session.game
  @remark = Remark { game, advice: :thinking }
  var search = Search(game), pauses = 0
  loop {
    answer = search.run(positions_per_pause)
    if answer != :undecided {
      @remark = Remark { game, advice: if answer is :plan(steps) { :plan(steps) } else { :no_way } }
      return
    }

    pauses += 1
    if pauses == usual_pauses { @remark = Remark { game, advice: :still_looking } }
    await sleep(4ms)
  }
}

fn look_back() {
  // Nor does a Rewind give up.
  claim if succeeds and @remark is some(last) { last.advice is :rewound(_) }
  claim before session.go_back_to(step_count) {
    any Review.run(_, _) returned some(found) { found.step_count == step_count }
  }

  claim never uses Scores.record

  @remark = Remark { game: session.game, advice: :looking_back }
  var review = Review(session.attempt)
  await sleep(rewind_delay)
  loop {
    if review.run(positions_per_pause) is some(landing) {
      if landing.mistake is not none { session.go_back_to(landing.step_count) }
      @remark = Remark { game: session.game, advice: :rewound(landing) }
      return
    }

    await sleep(4ms)
  }
}
