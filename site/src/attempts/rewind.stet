// Finds how far back a Rewind goes. A step can lose a win or a par but never gain one, so each
// search halves the positions that are still in doubt.
import ../rules/game { Game, Step, replayed }
import ../rules/winning { is_hopeless, is_par, is_win, moves_in, turns_in }
import ../solver/search { Search }
import ./attempt { Attempt }

// A game that can't be won goes back to where it can be, and any other to where par can be.
pub type Goal = win | par

// The position after the first `step_count` steps, which can be won in `finish` moves in all.
// `mistake` is the step that came next, and is none if there's nothing to take back.
pub data Landing { step_count: Size, mistake: Step?, goal: Goal, finish: Int }

// No way of playing the cone that begins with this many of the attempt's steps reaches the goal.
spec fn is_too_late(attempt: Attempt, count: Int, goal: Goal) -> Bool {
  require 0 <= count <= attempt.steps.size

  start = attempt.cone.start
  every win: List<Step> {
    if is_win(start, win) and count <= win.size and win[..count] == attempt.steps[..count] {
      goal == :par and start.moves + turns_in(win) > attempt.cone.par
    }
  }
}

// It's a position from this very game, it has the right goal and reaches it, and `finish` is its
// best.
spec fn Landing.is_in_time(self, attempt: Attempt) -> Bool {
  @step_count <= attempt.steps.size
    and @mistake == attempt.steps.get(@step_count)
    and (@goal == :win) == is_hopeless(attempt.game)
    and replayed(attempt.cone.start, attempt.steps[..@step_count]) is some(game)
    and is_par(game, @finish - game.moves)
    and (@goal == :win or @finish <= attempt.cone.par)
}

// `latest` is the latest position that's known to reach the goal, and none from `too_late` on does.
// `search` is of the position after `probe` steps, which lies between them.
pub type Review {
  pub readonly attempt: Attempt,
  goal: Goal,
  latest: Landing?,
  too_late: Int,
  probe: Size,
  search: Search,
}
  claim @probe <= @attempt.steps.size and 0 <= @too_late <= @attempt.steps.size + 1
  claim replayed(@attempt.cone.start, @attempt.steps[..@probe]) == @search.start()
  claim if @goal == :win {
    is_hopeless(@attempt.game)
  } else {
    @probe == @attempt.steps.size or not is_hopeless(@attempt.game)
  }
  claim @too_late == @attempt.steps.size + 1 or is_too_late(@attempt, @too_late, @goal)
  claim if @latest is some(landing) { landing.goal == @goal and landing.is_in_time(@attempt) }

// The game as it stands is searched first, since that decides the goal.
pub fn Review.new(attempt: Attempt) -> Review {
  claim result.attempt == attempt

  probe = attempt.steps.size
  Review {
    attempt,
    goal: :par,
    latest: none,
    too_late: probe + 1,
    probe,
    search: Search(attempt.game),
  }
}

// Explores up to `budget` positions. If there's no answer yet, another call goes on from there.
pub fn Review.run(edit self, budget: Int) -> Landing? {
  claim @attempt == old @attempt
  claim if result is some(landing) {
    landing.is_in_time(@attempt) and every later in landing.step_count + 1..=@attempt.steps.size {
      is_too_late(@attempt, later, landing.goal)
    }
  }

  proof wins_go_through(@attempt.cone.start, @attempt.steps[..@probe], @search.start())
  match @search.run(budget) {
    :undecided => return none
    :impossible => {
      if @probe == @attempt.steps.size { @goal = :win }
      @too_late = @probe
    }
    :plan(steps) => {
      finish = @attempt.game_after(@probe).moves + moves_in(steps)
      if @goal == :win or finish <= @attempt.cone.par {
        @latest = Landing {
          step_count: @probe,
          mistake: @attempt.steps.get(@probe),
          goal: @goal,
          finish,
        }
      } else {
        @too_late = @probe
      }
    }
  }

  first_in_doubt = if @latest is some(landing) { landing.step_count + 1 } else { 0 }
  if first_in_doubt >= @too_late {
    return @latest else panic("Every cone can be won at par from its start.")
  }

  @probe = (first_in_doubt + @too_late) / 2
  @search = Search(@attempt.game_after(@probe))
  none
}

// A win that begins with these steps goes on as a win of the game that they lead to.
proof fn wins_go_through(start: Game, steps: [Step], game: Game) {
  require replayed(start, steps) == game
  claim every win: List<Step> {
    if is_win(start, win) and steps.size <= win.size and win[..steps.size] == steps {
      is_win(game, win[steps.size..])
        and start.moves + turns_in(win) == game.moves + turns_in(win[steps.size..])
    }
  }

  if steps.size > 0 and start.played(steps[0]) is some(next) {
    wins_go_through(next, steps[1..], game)
  }
}
