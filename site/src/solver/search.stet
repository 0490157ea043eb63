// Finds the shortest way to finish a game, by A* search. It sets each par and gives the hints.
import ../rules/game { Game, Step, replayed }
import ../rules/piece { Stage }
import ../rules/remnant { follows_from, is_remnant }
import ../rules/side { Side, Stack }
import ../rules/spit { Spit }
import ../rules/winning {
  can_fill, can_win, is_hopeless, is_shaved, is_shortest_win, is_turned, line_after_shave, turns_in,
}
import ./estimate { Survey }

part proofs/search

pub type Answer = plan(List<Step>) | impossible | undecided

pub spec fn Answer.is_true_of(self, game: Game) -> Bool {
  match self {
    :plan(steps) => is_shortest_win(game, steps)
    :impossible => is_hopeless(game)
    :undecided => true
  }
}

// `bound` is the fewest moves that a win by this route could take in all.
data Route { game: Game, steps: List<Step>, bound: Int }

// The routes that have been found from one game. Those in `frontier` are still to be explored.
type Routes {
  start: Game,
  survey: Survey,
  drops_spoiled: Bool,
  frontier: Heap<Route> = Heap(),

  // The fewest moves to each position so far.
  reached: Map<List<Int>, Int> = Map(),

  // Every game that has ever been in the frontier.
  seen: ProofOnly<List<Game>> = proof_only([]),
}
  claim @survey.covers(@start)
  claim is_heap(@frontier.items(), is_more_promising)
  claim every route in @frontier.items() { route.is_sound(@start) }
  claim every position, moves in @reached { was_seen(@seen, position, moves, @start) }

pub type Search { routes: Routes }
  // No way to win is ever dropped, unless one that's as quick is kept.
  claim @routes.leads_on_from(@routes.start)
  claim every game in @routes.seen { @routes.is_waiting(game) or is_explored(game, @routes.seen) }

pub spec fn Search.start(self) -> Game { @routes.start }

// It's far quicker to find that a game is lost if routes with a spoiled order are dropped.
pub fn Search.new(start: Game, drops_spoiled: Bool = true) -> Search {
  claim result.start() == start

  var routes = Routes { start, survey: Survey(start), drops_spoiled }
  routes.add_with_shave(start, [])
  Search { routes }
}

// Explores up to `budget` positions. If it's left undecided, another call goes on from there.
pub fn Search.run(edit self, budget: Int) -> Answer {
  claim @start() == (old self).start()
  claim result.is_true_of(@start())

  for _ in 0..budget {
    proof frontier_has_every_win(self)
    best = @routes.frontier.peek() else return :impossible

    // A winning route stays in the frontier, so that another call gives the same answer.
    if best.game.status() == :won {
      proof first_win_is_shortest(self, best)
      return :plan(best.steps)
    }

    @explore_best()
  }

  :undecided
}

// This keeps spoiled routes, because the specials depend on just what it settles within a budget.
pub fn solve(game: Game, budget: Int) -> Answer {
  claim result.is_true_of(game)

  var search = Search(game, drops_spoiled: false)
  search.run(budget)
}

// Of two routes with the same bound, the one that's further along is likelier to finish.
fn is_more_promising(a: Route, b: Route) -> Bool {
  (a.bound, b.game.moves, a.steps.size) < (b.bound, a.game.moves, b.steps.size)
}

fn Search.explore_best(edit self) {
  proved require @routes.frontier.peek() is some(best) and best.game.status() != :won
  claim @start() == (old self).start()

  route = @routes.frontier.pop(is_more_promising) else panic("The frontier has a best route.")
  spec popped = @routes
  @routes.explore(route)
  proof exploring_drops_no_win(old self, route, popped, @routes)
}

fn Routes.explore(edit self, route: Route) {
  proved require route.is_sound(@start) and route.game.status() != :won
  claim @extends(old self) and is_explored(route.game, @seen)

  for side in 0..route.game.spit.sides.size {
    // No win that starts with a turn to an earlier side has been missed.
    invariant @extends(old self) and are_turns_seen(route.game, side, @seen)

    spec before = self
    proof one_step_on(@start, route.steps, route.game, :turn(side))
    turned = (copy route.game).played(:turn(side))
    if turned is some(game) { @add_with_shave(game, copy route.steps + [:turn(side)]) }
    proof one_more_turn_seen(route.game, side, turned, before, self)
  }
}

// Adds both ways for a move to end: with a shave, and without.
fn Routes.add_with_shave(edit self, game: Game, steps: List<Step>) {
  proved require is_reached(@start, steps, game)
  claim @extends(old self) and @leads_on_from(game)

  @add(game, steps)
  spec unshaved = self
  proof one_step_on(@start, steps, game, :shave)
  shaved = game.played(:shave)
  if shaved is some(next) { @add(next, steps + [:shave]) }
  proof both_endings_seen(game, shaved, unshaved, self)
}

fn Routes.add(edit self, game: Game, steps: List<Step>) {
  proved require is_reached(@start, steps, game)
  claim @extends(old self) and is_matched(game, @seen)

  if game.status() == :burnt { return }
  proof estimate.survey_still_covers(@survey, @start, game)
  if @drops_spoiled and @survey.has_spoiled_order(game) { return }
  moves_left = @survey.fewest_moves(game) else return
  position = position_of(game)
  if @reached.get(position) is some(moves) and moves <= game.moves {
    proof seen_position_is_matched(@seen, game, moves, @start)
    return
  }

  route = Route { game, steps, bound: game.moves + moves_left }
  @seen = proof_only(@seen + [game])
  @reached[position] = game.moves
  @frontier.push(route, is_more_promising)
}

// All that can differ between two games that began alike, apart from their moves.
fn position_of(game: Game) -> List<Int> {
  claim result == position_for(game)

  var position: List<Int> = [game.spit.facing, game.plates.size]
  for i, side in game.spit.sides {
    invariant position == [game.spit.facing, game.plates.size] + codes_for(game.spit.sides[..i])

    spec before = position
    for at, ring in side.rings {
      invariant position == before + side.rings[..at].map(code_for)

      position.push(ring.radius() * Stage.all.size + Int(ring.exposed()?.stage else :raw))
    }
  }

  position
}
