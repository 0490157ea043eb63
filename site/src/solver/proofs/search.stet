// Why the search's answers are true. For each way to win, the frontier keeps a route that can do as
// well, and whose bound is no higher. So the first win to come out is a shortest one, and if the
// frontier runs out, there's none.
part of search

// Whether a game can be won in `moves` more, if it goes without any shave that's left of this one.
spec fn can_finish(game: Game, moves: Int) -> Bool {
  can_fill(game.waiting(), game.spit, false, moves)
}

spec fn is_reached(start: Game, steps: [Step], game: Game) -> Bool {
  replayed(start, steps) == game
    and game.moves == start.moves + turns_in(steps)
    and follows_from(game, start)
}

// A route's steps lead to its game, and its bound is never too high.
spec fn Route.is_sound(self, start: Game) -> Bool {
  is_reached(start, @steps, @game)
    and (if @game.status() == :won { @bound == @game.moves })
    and every left: Size {
      if can_finish(@game, left) { @bound <= @game.moves + left }
    }
}

proof fn replay_one_more(start: Game, steps: [Step], game: Game, step: Step) {
  require replayed(start, steps) == game
  claim replayed(start, steps + [step]) == game.played(step)

  if steps.size > 0 and start.played(steps[0]) is some(next) {
    replay_one_more(next, steps[1..], game, step)
  }
}

proof fn one_step_on(start: Game, steps: [Step], game: Game, step: Step) {
  require is_reached(start, steps, game)
  claim if game.played(step) is some(next) { is_reached(start, steps + [step], next) }

  replay_one_more(start, steps, game, step)
  remnant.play_leaves_remnants(game, step, start)
}

// Two games with the same position have the same future.

spec fn code_for(ring: Stack) -> Int {
  ring.layers.size * Stage.all.size + Int(ring.exposed()?.stage else :raw)
}

spec fn codes_for(sides: [Side]) -> [Int] { sides.flat_map(side => side.rings.map(code_for)) }

spec fn position_for(game: Game) -> [Int] {
  [game.spit.facing, game.plates.size] + codes_for(game.spit.sides)
}

proof fn codes_tell_sides(a: [Side], b: [Side], whole: [Side]) {
  require remnant.are_remnants(a, whole),
    remnant.are_remnants(b, whole),
    codes_for(a) == codes_for(b)
  claim a == b

  if a.size == 0 { return }
  prove codes_for(a) == a[0].rings.map(code_for) + codes_for(a[1..])
  prove codes_for(b) == b[0].rings.map(code_for) + codes_for(b[1..])
  codes_tell_sides(a[1..], b[1..], whole[1..])
}

proof fn position_tells_game(a: Game, b: Game, start: Game) {
  require follows_from(a, start), follows_from(b, start), position_for(a) == position_for(b)
  claim a.spit == b.spit and a.waiting() == b.waiting()

  codes_tell_sides(a.spit.sides, b.spit.sides, start.spit.sides)
}

spec fn was_seen(seen: [Game], position: [Int], moves: Int, start: Game) -> Bool {
  any game in seen {
    follows_from(game, start) and position_for(game) == position and game.moves <= moves
  }
}

// Whether a game that was reached within `moves` can be finished in `left` more.
spec fn has_lead(seen: [Game], moves: Int, left: Int) -> Bool {
  any game in seen { game.moves <= moves and can_finish(game, left) }
}

// Whether the games that were seen can do as well as this one, from its next turn.
spec fn is_matched(game: Game, seen: [Game]) -> Bool {
  every left: Size {
    if can_finish(game, left) { has_lead(seen, game.moves, left) }
  }
}

proof fn seen_position_is_matched(seen: [Game], game: Game, moves: Int, start: Game) {
  require was_seen(seen, position_for(game), moves, start),
    moves <= game.moves,
    follows_from(game, start)
  claim is_matched(game, seen)

  prove every other in seen {
    if follows_from(other, start) and position_for(other) == position_for(game) {
      other.spit == game.spit and other.waiting() == game.waiting()
    }
  } by {
    position_tells_game(other, game, start)
  }
}

// Adding routes loses nothing.

spec fn Routes.is_waiting(self, game: Game) -> Bool {
  any route in @frontier.items() { route.game == game }
}

spec fn Routes.extends(self, before: Routes) -> Bool {
  @start == before.start
    and (every game in before.seen { @seen.has(game) })
    and (every route in before.frontier.items() { @frontier.items().has(route) })
    and every game in @seen { before.seen.has(game) or @is_waiting(game) }
}

// The same as is_matched, but counting any shave that's left of this move.
spec fn Routes.leads_on_from(self, game: Game) -> Bool {
  every left: Size {
    if can_win(game, left) { has_lead(@seen, game.moves, left) }
  }
}

proof fn both_endings_seen(game: Game, shaved: Game?, before: Routes, after: Routes) {
  require is_matched(game, before.seen), after.extends(before), shaved == game.played(:shave)
  require if game.allows(:shave) { shaved is some(next) and is_matched(next, after.seen) }
  claim after.leads_on_from(game)

  if shaved is some(next) {
    prove next.waiting() == line_after_shave(game.waiting(), game.spit)
    prove every spit: Spit {
      if is_shaved(game.spit, spit) { spit == next.spit }
    }
  }
}

// Whether the turns to the first `count` sides have been matched.
spec fn are_turns_seen(game: Game, count: Int, seen: [Game]) -> Bool {
  every next: Spit {
    every left: Size {
      if is_turned(game.spit, next)
          and next.facing < count
          and can_fill(game.waiting(), next, true, left)
          and game.status() == :cooking {
        has_lead(seen, game.moves + 1, left)
      }
    }
  }
}

proof fn one_more_turn_seen(game: Game, side: Size, turned: Game?, before: Routes, after: Routes) {
  require are_turns_seen(game, side, before.seen),
    after.extends(before),
    turned == game.played(:turn(side))
  require if game.allows(:turn(side)) { turned is some(next) and after.leads_on_from(next) }
  claim are_turns_seen(game, side + 1, after.seen)

  if turned is some(next) {
    prove next.waiting() == game.waiting() and next.moves == game.moves + 1
    prove every spit: Spit {
      if is_turned(game.spit, spit) and spit.facing == side { spit == next.spit }
    }

    prove every left: Size {
      if can_fill(game.waiting(), next.spit, true, left) { can_win(next, left) }
    }
  }
}

// Whether each way to win from this game is matched by one from a game a move further on.
spec fn is_explored(game: Game, seen: [Game]) -> Bool {
  every left: Size {
    if can_finish(game, left) { left > 0 and has_lead(seen, game.moves + 1, left - 1) }
  }
}

proof fn exploring_drops_no_win(before: Search, route: Route, popped: Routes, after: Routes) {
  require popped.start == before.routes.start, popped.seen == before.routes.seen
  require is_permutation(popped.frontier.items() + [route], before.routes.frontier.items())
  require after.extends(popped), is_explored(route.game, after.seen)
  claim after.leads_on_from(after.start)
  claim every game in after.seen { after.is_waiting(game) or is_explored(game, after.seen) }

  prove every game in popped.seen {
    if is_explored(game, popped.seen) { is_explored(game, after.seen) }
  }
}

// What the frontier tells.

spec fn Search.has_bound(self, moves: Int) -> Bool {
  any route in @routes.frontier.items() { route.bound <= moves }
}

// An explored game hands its lead to one that's nearer the win, so some lead is still waiting.
proof fn lead_reaches_frontier(search: Search, moves: Int, left: Size) {
  require has_lead(search.routes.seen, moves, left)
  claim search.has_bound(moves + left)
  decreases left

  if left > 0 and has_lead(search.routes.seen, moves + 1, left - 1) {
    lead_reaches_frontier(search, moves + 1, left - 1)
  }
}

proof fn frontier_has_every_win(search: Search) {
  claim every steps: List<Step> {
    if winning.is_win(search.start(), steps) {
      search.has_bound(search.start().moves + turns_in(steps))
    }
  }

  winning.all_wins_count(search.start())
  prove every steps: List<Step> {
    if winning.is_win(search.start(), steps) {
      search.has_bound(search.start().moves + turns_in(steps))
    }
  } by {
    lead_reaches_frontier(search, search.start().moves, turns_in(steps))
  }
}

proof fn first_win_is_shortest(search: Search, best: Route) {
  require search.routes.frontier.peek() == best, best.game.status() == :won
  claim is_shortest_win(search.start(), best.steps)

  frontier_has_every_win(search)

  // The heap puts the lowest bound first, and a won route's bound is its own moves.
  prove every route in search.routes.frontier.items() { best.game.moves <= route.bound }
}
