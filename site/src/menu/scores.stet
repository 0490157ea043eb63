// The fewest moves in which the player has won each cone. It's saved in the browser.
import json { Json }
import ./levels { levels }
import ./shift { Choice }

pub type Scores { pub readonly best: Map<Text, Int> }
pub Scores is Json

pub fn Scores.new() -> Scores { Scores { best: Map() } }

// A surprise never comes round again, so its score isn't kept.
fn key_of(choice: Choice) -> Text? {
  match choice {
    :level(index) => "level {index + 1}"
    :special(day) => "special {day}"
    :surprise(_) => none
  }
}

pub fn Scores.best_for(self, choice: Choice) -> Int? { @best.get(try key_of(choice)) }

pub fn Scores.record(edit self, choice: Choice, moves: Int) {
  if key_of(choice) is some(key) { @keep_fewest(key, moves) }
}

fn Scores.keep_fewest(edit self, key: Str, moves: Int) {
  claim @best.get(key) == min(moves, (old @best).get(key) else moves)

  // No win ever loses a score, or makes one worse.
  claim every other, before in old @best { @best.get(other) is some(after) and after <= before }

  @best[key] = min(moves, @best.get(key) else moves)
}

pub fn Scores.first_unplayed(self) -> Choice? {
  for index in 0..levels.size {
    if @best_for(:level(index)) is none { return :level(index) }
  }

  none
}
