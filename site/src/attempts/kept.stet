// What's saved of a game. Anything may be found in storage, so a game only comes back by playing
// its steps again.
import json { Json }
import ../cones/cone { Choice, Cone }
import ../cones/levels { levels }
import ../rules/game { Game, Step, replayed }
import ../rules/order { Order }
import ../rules/spit { Sides }
import ./attempt { Attempt }

// `sides` and `orders` are as they were at the start. With them, the steps can be checked without
// the wait for a deal, and are never played on a cone that a later release has changed.
// copies.stet explains `is_stand_in`.
pub data KeptGame {
  choice: Choice,
  sides: Sides,
  orders: List<Order>,
  steps: List<Step>,
  is_helped: Bool = false,
  is_stand_in: Bool = false,
} where if choice is :level(index) { index < levels.size } else { true }

pub KeptGame is Json { is_saved = true }

pub fn KeptGame.new(attempt: Attempt) -> KeptGame {
  // An unfinished game comes back as it was left, with each of its steps and any help.
  claim if attempt.game.status() != :won {
    back = resume(attempt.cone, result)
    back.game == attempt.game
      and back.steps == attempt.steps
      and back.is_helped() == attempt.is_helped()
  }

  Cone { choice, start, .. } = attempt.cone
  KeptGame {
    choice,
    sides: start.spit.sides,
    orders: start.orders,
    steps: attempt.steps,
    is_helped: attempt.is_helped(),
  }
}

// It's none if the rules couldn't have reached it.
fn KeptGame.game(self) -> Game? { Game(@sides, @orders).after(@steps) }

pub fn KeptGame.is_won(self) -> Bool { @game() is some(game) and game.status() == :won }

// It's zero unless there's an unfinished game to go on with.
pub fn KeptGame.moves_in(self) -> Int {
  if @game() is some(game) and game.status() != :won { game.moves } else { 0 }
}

fn KeptGame.is_of(self, cone: Cone) -> Bool {
  @choice == cone.choice and @sides == cone.start.spit.sides and @orders == cone.start.orders
}

// It's none unless this is an unfinished game that the rules reach on this very cone.
fn KeptGame.resumed_on(self, cone: Cone) -> Attempt? {
  if not @is_of(cone) { return none }
  attempt = try Attempt.after(cone, @steps, @is_helped)
  if attempt.game.status() == :won { none } else { attempt }
}

pub fn KeptGame.is_unfinished_on(self, cone: Cone) -> Bool {
  claim result
    == (@is_of(cone) and replayed(cone.start, @steps) is some(game) and game.status() != :won)

  @resumed_on(cone) is not none
}

// A tab saves each of its own changes, so a kept game that differs is another tab's, and is later.
pub fn KeptGame.is_later_than(self, attempt: Attempt) -> Bool {
  @is_unfinished_on(attempt.cone) and (@steps != attempt.steps or @is_helped != attempt.is_helped())
}

// Goes on with the kept game, if it's an unfinished one on this cone, and otherwise starts afresh.
pub fn resume(cone: Cone, kept: KeptGame?) -> Attempt {
  claim result.cone == cone and result.abandoned is none
  claim result.steps.is_empty() or result.game.status() != :won
  claim if kept is some(found)
      and found.is_of(cone)
      and replayed(cone.start, found.steps) is some(game)
      and game.status() != :won {
    result.steps == found.steps and result.is_helped() == found.is_helped
  } else {
    result.steps.is_empty() and not result.is_helped()
  }

  found = kept else return Attempt(cone)
  found.resumed_on(cone) else Attempt(cone)
}
