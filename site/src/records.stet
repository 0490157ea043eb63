// The best scores and the hats that the browser saves.
import storage
import ./attempts/attempt { Attempt }
import ./awards/hats { Hats }
import ./awards/scores { Scores }
import ./cones/cone { Choice }

live scores = storage.slot("scores", Scores())
live hats = storage.slot("hats", Hats())

pub fn record_win(won: Attempt) {
  @scores.change(it => it.record(won.cone.choice, won.game.moves))
  @hats.change(it => it.record(won))
}

pub fn best_for(choice: Choice) -> Int? { @scores.value.best_for(choice) }

pub fn has_hat(choice: Choice) -> Bool { @hats.value.has(choice) }

pub fn first_unplayed() -> Choice? { @scores.value.first_unplayed() }
