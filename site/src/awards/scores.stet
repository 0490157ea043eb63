// The fewest moves in which the player has won each cone. It's saved in the browser.
import json { Json }
import ../cones/cone { Choice }
import ../cones/levels { levels }

pub type Scores { pub readonly best: Map<Text, Int> }
pub Scores is Json

pub fn Scores.new() -> Scores { Scores { best: Map() } }

// A surprise never comes round again, so its score isn't kept.
fn key_of(choice: Choice) -> Text? {
  match choice {
    :level(index) => "level {index + 1}"
    :special(day) => "special {day}"
    :surprise(_) => none
  }
}

pub fn Scores.best_for(self, choice: Choice) -> Int? { @best.get(try key_of(choice)) }

pub fn Scores.record(edit self, choice: Choice, moves: Int) {
  claim @best_for(choice)
    == if choice is :surprise(_) {
      none
    } else {
      some(min(moves, (old self).best_for(choice) else moves))
    }

  // No two levels or days share a score.
  claim every other: Choice {
    other == choice or @best_for(other) == (old self).best_for(other)
  }

  if key_of(choice) is some(key) { @keep_fewest(key, moves) }
}

fn Scores.keep_fewest(edit self, key: Str, moves: Int) {
  claim @best.get(key) == min(moves, (old @best).get(key) else moves)

  // No win ever loses a score, or makes one worse.
  claim every other, before in old @best { @best.get(other) is some(after) and after <= before }

  @best[key] = min(moves, @best.get(key) else moves)
}

pub fn Scores.first_unplayed(self) -> Choice? {
  claim match result {
    none => every index in 0..levels.size { @best_for(:level(index)) is not none }
    some(:level(first)) => first < levels.size
      and @best_for(:level(first)) is none
      and every index in 0..first { @best_for(:level(index)) is not none }
    else => false
  }

  for index in 0..levels.size {
    if @best_for(:level(index)) is none { return :level(index) }
  }

  none
}
