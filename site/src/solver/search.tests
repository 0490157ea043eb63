import random
import ../cones/levels { levels }
import ../rules/notation { after_steps, read_game, read_steps }
import ../rules/winning { moves_in }

pub fn wins(game: Game, steps: [Step]) -> Bool {
  game.after(steps) is some(finished) and finished.status() == :won
}

// The plain version: it tries every sequence of steps, with no estimate and no memory.
pub fn can_win_within(game: Game, moves: Int) -> Bool {
  if game.status() == :won { return moves >= 0 }
  if game.played(:shave) is some(shaved) and can_win_within(shaved, moves) { return true }

  // Each plate takes a move of its own.
  if moves < game.waiting().size { return false }
  for side in 0..game.spit.sides.size {
    if game.played(:turn(side)) is some(turned) and can_win_within(turned, moves - 1) {
      return true
    }
  }

  false
}

// The answer that a hint gets. It has to be as good as the dealer's, which drops fewer routes.
fn settle(game: Game) -> Answer {
  var search = Search(game)
  answer = search.run(100_000)
  match solve(game, 100_000) {
    :plan(steps) => expect answer is :plan(own) and moves_in(own) == moves_in(steps)
    else => expect answer == :impossible
  }

  answer
}

// Small games with two ingredients, of which a fair share can be won.
fn small_game(seed: Int) -> Game {
  var rng = random.new(seed)
  stacks = ["m", "m1", "p1", "p2", "mm", "mp1", "pm1", "pm2", "mpm1", "-"]
  orders = ["m", "p", "m", "p", "mp", "pm", "mm"]
  sides = List.filled_by(3 + 2 * rng.below(2), _ => rng.sample(stacks, 2).join(" "))
  read_game(sides, rng.sample(orders, 1 + rng.below(3)).join(" "))
}

test "the search agrees with trying everything" {
  set_time_limit(120s)
  var winnable = 0, hopeless = 0
  for seed in 0..150 {
    game = small_game(seed)
    match settle(game) {
      :plan(steps) => {
        winnable += 1
        expect not can_win_within(game, min(moves_in(steps) - 1, 5))
        expect (Survey(game).fewest_moves(game) else 99) <= moves_in(steps)
      }
      :impossible => {
        hopeless += 1
        expect not can_win_within(game, 4)
      }
      :undecided => panic("A small game should be settled.")
    }
  }

  expect winnable >= 30 and hopeless >= 30
}

// Follows a level's best plan for a while, and then strays by a step or two, as a player might.
fn position_in(level: Size, seed: Int) -> Game {
  var rng = random.new(seed)
  start = read_game(levels[level].sides, levels[level].orders)
  :plan(steps) = solve(start, 100_000) else panic("Every level can be won.")
  var game = start.after(steps[..rng.below(steps.size)]) else panic("A plan can be played.")
  for _ in 0..rng.between(1, 2) {
    step = if rng.chance(0.3) { Step.shave } else { :turn(rng.below(game.spit.sides.size)) }
    _ = game.play(step)
  }

  game
}

test "the search agrees with trying everything, part of the way through every level" {
  set_time_limit(120s)
  var winnable = 0, hopeless = 0
  for level in 0..levels.size {
    for seed in 0..12 {
      game = position_in(level, 100 * level + seed)
      match settle(game) {
        :plan(steps) => {
          winnable += 1
          expect wins(game, steps) and not can_win_within(game, moves_in(steps) - 1)
        }
        :impossible => {
          hopeless += 1
          expect not can_win_within(game, levels[level].par + 2 - game.moves)
        }
        :undecided => panic("A level should be settled.")
      }
    }
  }

  expect winnable >= 30 and hopeless >= 30
}

test "a plan can start with the shave that's left of this move" {
  game = after_steps(read_game(["m", "p2", "m"], "p"), "B")
  expect solve(game, 10) == :plan([:shave])
}

test "a buried cut has to be uncovered and then grilled twice" {
  game = read_game(["-", "pm2", "-"], "p")
  expect Survey(game).fewest_moves(game) == 4
  expect solve(game, 100) is :plan(steps) and moves_in(steps) == 4
}

// The estimate once counted six here, by putting off the hollow's cooking until the pepper was
// gone.
test "a piece in a hollow can cook before its cut is uncovered" {
  game = read_game(["-", "m2p m", "-"], "p mm")
  expect wins(game, read_steps("C A B/ A B/"))
  expect Survey(game).fewest_moves(game) is some(moves) and moves <= 5
}

test "an order that isn't in the cone is impossible" {
  expect solve(read_game(["m", "m", "m"], "o"), 10) == :impossible
}

test "a search that runs out of budget says so, and can be taken up again" {
  game = read_game(["-", "pm2", "-"], "p")
  var search = Search(game)
  expect search.run(2) == :undecided
  expect search.run(100) == solve(game, 100)
}

test "a search that has found its plan gives the same one when it's run again" {
  var search = Search(read_game(["-", "pm2", "-"], "p"))
  answer = search.run(100)
  expect answer is :plan(_)
  for _ in 0..20 { expect search.run(100) == answer }
}

// The turn cooks side F's hollows to done, while the rest of Otto's cut is still buried and raw.
test "a game with a spoiled order is settled without exploring it" {
  start = read_game(levels[9].sides, levels[9].orders)
  var search = Search(after_steps(start, "B"))
  expect search.run(1) == :impossible
}
