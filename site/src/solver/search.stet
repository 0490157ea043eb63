// Finds the shortest way to finish a game, by A* search. It sets each par and gives the hints.
import ../rules/game { Game, Step }
import ../rules/piece { Stage }
import ../rules/remnant { follows_from }
import ../rules/winning { is_win, moves_in, wins }
import ./estimate { Survey }

pub type Answer = plan(List<Step>) | impossible | undecided

// `bound` is the fewest moves that a win by this route could take in all.
data Route { game: Game, steps: List<Step>, bound: Int }

pub type Search {
  start: Game,
  survey: Survey,
  frontier: Heap<Route> = Heap(),

  // The fewest moves to each position so far.
  reached: Map<List<Int>, Int> = Map(),
}
  claim @survey.covers(@start)
  claim every route in @frontier.items() { follows_from(route.game, @start) }

pub fn Search.new(start: Game) -> Search {
  var search = Search { start, survey: Survey(start) }
  search.add_with_shave(start, [])
  search
}

// Explores up to `budget` positions. If it's left undecided, another call goes on from there.
pub fn Search.run(edit self, budget: Int) -> Answer {
  claim if result is :plan(steps) { is_win(@start, steps) }

  for _ in 0..budget {
    route = @frontier.pop(is_more_promising) else return :impossible
    if route.game.status() == :won {
      if not wins(@start, route.steps) { panic("The search found a plan that doesn't win.") }
      return :plan(route.steps)
    }

    @explore(route)
  }

  :undecided
}

pub fn solve(game: Game, budget: Int) -> Answer {
  var search = Search(game)
  search.run(budget)
}

// Of two routes with the same bound, the one that's further along is likelier to finish.
fn is_more_promising(a: Route, b: Route) -> Bool {
  (a.bound, b.game.moves, a.steps.size) < (b.bound, a.game.moves, b.steps.size)
}

fn Search.explore(edit self, route: Route) {
  proved require follows_from(route.game, @start)

  for side in 0..route.game.spit.sides.size {
    proof remnant.play_leaves_remnants(route.game, :turn(side), @start)
    if (copy route.game).played(:turn(side)) is some(game) {
      @add_with_shave(game, copy route.steps + [:turn(side)])
    }
  }
}

// Adds both ways for a move to end: with a shave, and without.
fn Search.add_with_shave(edit self, game: Game, steps: List<Step>) {
  proved require follows_from(game, @start)

  @add(game, steps)
  proof remnant.play_leaves_remnants(game, :shave, @start)
  if game.played(:shave) is some(shaved) { @add(shaved, steps + [:shave]) }
}

fn Search.add(edit self, game: Game, steps: List<Step>) {
  proved require follows_from(game, @start)

  if game.status() == :burnt { return }
  proof estimate.survey_still_covers(@survey, @start, game)
  moves_left = @survey.fewest_moves(game) else return
  position = position_of(game)
  if @reached.get(position) is some(moves) and moves <= game.moves { return }
  @reached[position] = game.moves
  @frontier.push(Route { game, steps, bound: game.moves + moves_left }, is_more_promising)
}

// All that can differ between two games that began alike, apart from their moves.
fn position_of(game: Game) -> List<Int> {
  var position: List<Int> = [game.spit.facing, game.plates.size]
  for side in game.spit.sides {
    for ring in side.rings {
      position.push(ring.radius() * Stage.all.size + Int(ring.exposed()?.stage else :raw))
    }
  }

  position
}
