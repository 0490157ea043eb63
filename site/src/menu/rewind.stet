// Finds how far back a Rewind goes. A step can lose a win or a par but never gain one, so each
// search halves the positions that are still in doubt.
import ../rules/game { Step }
import ../rules/winning { moves_in }
import ../solver/search { Search }
import ./attempt { Attempt }

// A game that can't be won goes back to where it can be, and any other to where par can be.
pub type Goal = win | par

// The position after the first `kept` steps, which can be won in `finish` moves in all. `mistake`
// is the step that came next, and is none if there's nothing to take back.
pub data Landing { kept: Size, mistake: Step?, goal: Goal, finish: Int }

// `latest` is the latest position that's known to reach the goal, and none from `too_late` on does.
// `search` is of the position after `probe` steps, which lies between them.
pub type Review {
  attempt: Attempt,
  goal: Goal,
  latest: Landing?,
  too_late: Int,
  probe: Size,
  search: Search,
}

// The game as it stands is searched first, since that decides the goal.
pub fn Review.new(attempt: Attempt) -> Review {
  probe = attempt.steps.size
  Review {
    attempt,
    goal: :par,
    latest: none,
    too_late: probe + 1,
    probe,
    search: Search(attempt.game),
  }
}

// Explores up to `budget` positions. If there's no answer yet, another call goes on from there.
pub fn Review.run(edit self, budget: Int) -> Landing? {
  match @search.run(budget) {
    :undecided => return none
    :impossible => {
      if @probe == @attempt.steps.size { @goal = :win }
      @too_late = @probe
    }
    :plan(steps) => {
      finish = @attempt.game_after(@probe).moves + moves_in(steps)
      if @goal == :win or finish <= @attempt.shift.par {
        @latest = Landing { kept: @probe, mistake: @attempt.steps.get(@probe), goal: @goal, finish }
      } else {
        @too_late = @probe
      }
    }
  }

  first_in_doubt = if @latest is some(landing) { landing.kept + 1 } else { 0 }
  if first_in_doubt == @too_late {
    return @latest else panic("Every cone can be won at par from its start.")
  }

  @probe = (first_in_doubt + @too_late) / 2
  @search = Search(@attempt.game_after(@probe))
  none
}
