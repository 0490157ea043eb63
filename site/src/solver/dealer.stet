// Makes new puzzles from a seed. It proposes cones at random, and the search picks a fair one.
import random { Rng }
import ../rules/game { Game }
import ../rules/order { Order }
import ../rules/piece { Ingredient, Piece, Stage }
import ../rules/side { Side, Stack }
import ../rules/winning { is_par, moves_in }
import ./estimate { Survey }
import ./search { solve }

// A proposal that takes longer than this to solve is dropped, which keeps dealing quick.
const search_budget = 40

// `par` is the fewest moves in which the game can be won.
pub data Puzzle { game: Game, par: Int }

pub data Recipe { sides: Size, rings: Size, orders: Size, least_par: Int }

pub const house_recipe = Recipe { sides: 5, rings: 4, orders: 4, least_par: 7 }

// The same seed always gives the same puzzle. It draws only by `Rng.below`, which Stet promises to
// keep the same from one release to the next.
pub fn deal(recipe: Recipe, seed: Int) -> Puzzle {
  claim result.game.moves == 0 and is_par(result.game, result.par)
  claim result.game.spit.sides.size == recipe.sides and result.game.orders.size == recipe.orders
  claim result.par >= recipe.least_par

  var rng = random.new(seed)
  loop {
    sides = List.filled_by(recipe.sides, _ => random_side(recipe.rings, edit rng))
    orders = random_orders(sides, recipe.orders, edit rng) else continue
    game = Game(sides, orders)
    if not is_promising(game, recipe) { continue }
    if solve(game, search_budget) is :plan(steps) and moves_in(steps) >= recipe.least_par {
      return Puzzle { game, par: moves_in(steps) }
    }
  }
}

// The estimate is seldom far below par, so this saves solving most games that are too easy or long.
fn is_promising(game: Game, recipe: Recipe) -> Bool {
  Survey(game).fewest_moves(game) is some(moves)
    and recipe.least_par - 1 <= moves <= recipe.least_par
}

// The upper rings tend to be deeper, which gives the cone its shape.
fn random_side(ring_count: Size, edit rng: Rng) -> Side {
  stages = [Stage.raw, :raw, :seared, :seared, :done]
  stage = stages[rng.below(stages.size)]
  rings = List.filled_by(ring_count, ring => {
    deepest = if ring < ring_count - 1 { 4 } else { 3 }
    shallowest = if ring < ring_count / 2 { 3 } else { 2 }
    random_stack(shallowest + rng.below(deepest - shallowest + 1), stage, edit rng)
  })

  Side { rings }
}

fn random_stack(depth: Size, stage: Stage, edit rng: Rng) -> Stack {
  larder = [Ingredient.meat, :meat, :pepper, :onion]
  var layers = List.filled_by(depth, _ => Piece { ingredient: larder[rng.below(larder.size)] })
  layers[depth - 1].stage = stage
  Stack { layers }
}

// Takes cuts off a copy of the cone, and makes an order of each one that would fill a plate.
fn random_orders(take sides: List<Side>, count: Size, edit rng: Rng) -> List<Order>? {
  var orders = List<Order>()
  for _ in 0..2 * count {
    edit side = sides[rng.below(sides.size)]
    cut = side.cut()
    side = side.shaved()
    if cut.size >= 2 {
      orders.push(Order { ingredients: cut.map(piece => piece.ingredient) })
    }

    if orders.size == count { return orders }
  }

  none
}
