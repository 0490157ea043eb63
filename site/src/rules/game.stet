// One game at the spit. A move is a turn, which may be followed by one shave.
import json { Json }
import ./order { Order, Verdict, is_satisfied }
import ./piece { Piece }
import ./spit { Sides, Spit }

pub type Status = cooking | won | burnt

pub type Step = turn(Size) | shave
pub Step is Json

// The customers are served in order, and `plates` has what each of them was handed.
pub type Game {
  pub readonly spit: Spit,
  pub readonly orders: List<Order>,
  pub readonly plates: List<List<Piece>>,
  pub readonly moves: Int,
  is_knife_ready: Bool,
}
  // Nobody is ever handed the wrong ingredients, or a piece that's undercooked or burnt.
  claim @plates.size <= @orders.size
  claim every i, plate in @plates { is_satisfied(@orders[i], plate) }

  // No plate comes without a move of its own.
  claim @plates.size + (if @is_knife_ready { 1 } else { 0 }) <= @moves

pub fn Game.new(take sides: Sides, take orders: List<Order>) -> Game {
  claim result.spit.sides == sides and result.spit.facing == 0 and result.orders == orders
  claim result.moves == 0 and result.plates.is_empty() and not result.allows(:shave)

  Game { spit: Spit(sides), orders, plates: [], moves: 0, is_knife_ready: false }
}

// The orders that are still to be filled, from the front of the line.
pub fn Game.waiting(self) -> [Order] { @orders[@plates.size..] }

pub fn Game.status(self) -> Status {
  claim (result == :burnt) == @spit.has_burnt()
  claim (result == :won) == (@plates.size == @orders.size and not @spit.has_burnt())

  if @spit.has_burnt() { return :burnt }
  if @waiting().is_empty() { :won } else { :cooking }
}

pub fn Game.allows(self, step: Step) -> Bool {
  is_possible = match step {
    :turn(side) => side < @spit.sides.size and side != @spit.facing
    :shave => @is_knife_ready and not @spit.at_knife().is_bare()
  }

  is_possible and @status() == :cooking
}

// A turn takes a move, serves nobody, and grills the far sides and no others.
spec fn is_turn(before: Game, after: Game, knife: Size) -> Bool {
  after.moves == before.moves + 1
    and after.plates == before.plates
    and after.spit.facing == knife
    and after.spit.sides.size == before.spit.sides.size
    and every i, side in before.spit.sides {
      after.spit.sides[i] == if before.spit.is_far_side(i, knife) { side.grilled() } else { side }
    }
}

// A shave takes no move, and changes only the side at the knife. Its cut is served just when it
// satisfies the first in line.
spec fn is_shave(before: Game, after: Game) -> Bool {
  cut = before.spit.at_knife().cut()
  served = if is_satisfied(before.orders[before.plates.size], cut) {
    before.plates + [cut]
  } else {
    before.plates
  }

  after.moves == before.moves
    and after.plates == served
    and after.spit.facing == before.spit.facing
    and after.spit.sides.size == before.spit.sides.size
    and every i, side in before.spit.sides {
      after.spit.sides[i] == if i == before.spit.facing { side.shaved() } else { side }
    }
}

// Returns false, and changes nothing, if the step isn't allowed.
pub fn Game.play(edit self, step: Step) -> Bool {
  claim result == (old self).allows(step)
  claim if not result { identical(self, old self) }
  claim @orders == old @orders
  claim if result and step is :turn(side) { is_turn(old self, self, side) }
  claim if result and step == :shave { is_shave(old self, self) }

  // Nothing moves once the game is over, and a move never has two shaves.
  claim if (old self).status() != :cooking { not result }
  claim if result and step == :shave { not @allows(:shave) }

  // A player is never denied a turn, or the shave that goes with it.
  claim if (old self).status() == :cooking and step is :turn(side) {
    result == (side < @spit.sides.size and side != old @spit.facing)
  }

  claim if result and step != :shave and @status() == :cooking {
    @allows(:shave) == not @spit.at_knife().is_bare()
  }

  if not @allows(step) { return false }
  match step {
    :turn(side) => @turn_to(side)
    :shave => @shave()
  }

  true
}

fn Game.turn_to(edit self, side: Size) {
  proved require @allows(:turn(side))

  @spit.turn_to(side)
  @moves += 1
  @is_knife_ready = true
}

// A cut that the first in line doesn't accept is thrown away.
fn Game.shave(edit self) {
  proved require @allows(:shave)

  @is_knife_ready = false
  cut = @spit.shave()
  if @orders[@plates.size].judge(cut) == :accepted { @plates.push(cut) }
}

// What the first in line would make of the side at the knife, if it can be shaved now.
pub fn Game.verdict(self) -> Verdict? {
  claim (result is none) == not @allows(:shave)

  // The page says "Shave it!" just when that would serve someone.
  claim if @played(:shave) is some(shaved) {
    (result == :accepted) == (shaved.plates.size > @plates.size)
  }

  if not @allows(:shave) { return none }
  @waiting()[0].judge(@spit.at_knife().cut())
}

// The game after the step, or none if it isn't allowed.
pub fn Game.played(take self, step: Step) -> Game? {
  claim (result is not none) == (old self).allows(step)
  claim if result is some(next) {
    next.orders == (old self).orders and match step {
      :turn(side) => is_turn(old self, next, side)
      :shave => is_shave(old self, next)
    }
  }

  if @play(step) { self } else { none }
}

pub spec fn replayed(game: Game, steps: [Step]) -> Game? {
  first = steps.first() else return game
  replayed(try game.played(first), steps[1..])
}

// The game after all of the steps, or none if one of them isn't allowed.
pub fn Game.after(self, steps: [Step]) -> Game? {
  claim result == replayed(self, steps)

  var game = self
  for step in steps { game = try game.played(step) }

  game
}
