// Asks the search for the best next step, a little at a time so that the page keeps moving.
import ./rules/game { Game }
import ./session
import ./solver/search { Answer, Search }

const positions_per_pause = 50

// After this many, the player is told that the search is a long one.
const usual_pauses = 30

// `answer` is none when the search begins, and undecided once it has run for longer than usual.
pub type Hint { pub readonly game: Game, pub readonly answer: Answer? }
  claim if @answer is some(answer) { answer.is_true_of(@game) }

pub var hint: Hint? = none

// No hint outlives the position that it was asked about, so none is there to come back.
tested claim if @hint is some(held) { held.game == session.game }

task forget_when_the_game_changes {
  restart on session.game

  ask.stop()
  @hint = none
}

pub live suggested_side: Size? = if @hint is some(hint) { hint.side() } else { none }

// The side to pick next, whether that turns to it or shaves it.
fn Hint.side(self) -> Size? {
  some(:plan(steps)) = @answer else return none
  if steps[0] is :turn(side) { side } else { @game.spit.facing }
}

pub action ask() {
  restart if running

  await think()
}

fn think() {
  // The chef never gives up: a hint that's left showing has a plan, or says that there's none.
  claim if succeeds and @hint is some(last) { last.answer is some(:plan(_) | :impossible) }

  @hint = none
  game = session.game
  if game.status() != :cooking { return }
  session.accept_help()
  @hint = Hint { game, answer: none }
  var search = Search(game), pauses = 0
  loop {
    answer = search.run(positions_per_pause)
    if answer != :undecided {
      @hint = Hint { game, answer }
      return
    }

    pauses += 1
    if pauses == usual_pauses { @hint = Hint { game, answer } }
    await sleep(4ms)
  }
}
