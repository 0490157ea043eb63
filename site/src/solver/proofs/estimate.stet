// Why the estimate is never too high: every real win is one of the schedules that it tries, and no
// order is filled sooner than that schedule says.
part of estimate

// A Use, with numbers that can't overflow.
spec data Tally { cuts: Int, move: Int }

spec fn tallies(uses: [Use]) -> [Tally] {
  uses.map(use => Tally { cuts: use.cuts, move: use.move })
}

spec fn move_for(source: Source, uses: [Tally], now: Int) -> Int {
  require source.side < uses.size

  trims = source.depth - uses[source.side].cuts
  1 + max(now, max(uses[source.side].move + trims + source.heat, uses.sum(use => use.cuts) + trims))
}

spec fn tallies_after(source: Source, uses: [Tally], now: Int) -> [Tally] {
  require source.side < uses.size

  uses.with_item_at(source.side, Tally {
    cuts: source.depth + 1,
    move: move_for(source, uses, now),
  })
}

// Whether some schedule fills the rest of the orders by the move `limit`.
spec fn can_finish(sources: [List<Source>], uses: [Tally], now: Int, limit: Int) -> Bool {
  decreases (sources.size, 0)

  if sources.size == 0 { return now <= limit }
  any source in sources[0] { can_finish_from(source, sources[1..], uses, now, limit) }
}

spec fn can_finish_from(
  source: Source,
  later: [List<Source>],
  uses: [Tally],
  now: Int,
  limit: Int,
) -> Bool {
  decreases (later.size, 1)

  source.side < uses.size
    and source.depth >= uses[source.side].cuts
    and can_finish(later, tallies_after(source, uses, now), move_for(source, uses, now), limit)
}

// The turns of grilling that the pieces at a radius need, in the rings that get as far as `reach`.
spec fn heat_of(rings: [Stack], radius: Int, reach: Int) -> Int {
  if has_stage(rings, radius, reach, :raw) { return 2 }
  if has_stage(rings, radius, reach, :seared) { 1 } else { 0 }
}

spec fn has_stage(rings: [Stack], radius: Int, reach: Int, stage: Stage) -> Bool {
  any ring in rings {
    1 <= radius <= ring.layers.size
      and reach <= ring.layers.size
      and ring.layers[radius - 1].stage == stage
  }
}

spec fn heat_at(side: Side, radius: Int) -> Int {
  heat_of(side.rings, radius, min(radius + 1, side.radius()))
}

spec fn is_source_at(source: Source, sides: [Side], side: Int, radius: Int) -> Bool {
  source.side == side
    and side < sides.size
    and source.depth == sides[side].radius() - radius
    and source.heat == heat_at(sides[side], radius)
}

spec fn has_every_source(sources: [List<Source>], line: [Order], sides: [Side]) -> Bool {
  sources.size == line.size and every i, order in line { has_sources_for(sources[i], order, sides) }
}

spec fn has_sources_for(sources: [Source], order: Order, sides: [Side]) -> Bool {
  every side, whole in sides {
    every radius in 1..=whole.radius() {
      if ingredients_at(whole, radius) == order.ingredients {
        any source in sources { is_source_at(source, sides, side, radius) }
      }
    }
  }
}

// A side that began as `whole` has been trimmed `trims` times since it last filled an order. Those
// trims, and the cooking of the cut that's now outermost, have each taken a move up to `clock`.
spec fn is_on_schedule(side: Side, whole: Side, use: Tally, trims: Int, clock: Int) -> Bool {
  opaque

  cooking = if side.is_bare() {
    0
  } else {
    heat_at(whole, side.radius()) - heat_at(side, side.radius())
  }

  is_remnant(side, whole)
    and 0 <= trims == whole.radius() - side.radius() - use.cuts
    and use.move + trims + max(cooking, 0) <= clock
}

proof fn grilling_keeps_schedule(side: Side, whole: Side, use: Tally, trims: Int, clock: Int) {
  require is_on_schedule(side, whole, use, trims, clock)
  claim is_on_schedule(side.grilled(), whole, use, trims, clock + 1)
}

// What a shave uncovers hasn't cooked at all.
proof fn uncovered_cut_is_cold(side: Side, whole: Side) {
  require is_remnant(side, whole), side.radius() > 0
  claim heat_at(side.shaved(), side.radius() - 1) >= heat_at(whole, side.radius() - 1)

  remnant.shaving_leaves_remnant(side, whole)
  remnant.remnant_keeps_its_cuts(side, whole)
}

proof fn shaving_keeps_schedule(
  side: Side,
  whole: Side,
  use: Tally,
  trims: Int,
  clock: Int,
  move: Int,
) {
  require is_on_schedule(side, whole, use, trims, clock), side.radius() > 0, move <= clock + 1
  claim is_on_schedule(side.shaved(), whole, use, trims + 1, clock + 1)
  claim is_on_schedule(
    side.shaved(),
    whole,
    Tally { cuts: use.cuts + trims + 1, move },
    0,
    clock + 1,
  )

  uncovered_cut_is_cold(side, whole)
}

// A cut that's served was surveyed, and has had all the trims and heat that it was said to need.
proof fn served_cut_is_due(
  order: Order,
  side: Side,
  whole: Side,
  use: Tally,
  trims: Int,
  clock: Int,
) {
  require is_on_schedule(side, whole, use, trims, clock), side.radius() > 0
  require is_satisfied(order, side.cut())
  claim side.radius() <= whole.radius()
    and ingredients_at(whole, side.radius()) == order.ingredients
  claim 0 <= trims == whole.radius() - side.radius() - use.cuts
  claim use.move + trims + heat_at(whole, side.radius()) <= clock

  remnant.next_cut_is_outermost(side)
  remnant.remnant_keeps_its_cuts(side, whole)

  prove heat_at(side, side.radius()) == 0
}

// A schedule that's following a real game. `clock` is the moves made since the cone was `start`,
// and `trims` has each side's scrap cuts since it last filled an order.
spec data Schedule {
  start: [Side],
  sources: [List<Source>],
  uses: [Tally],
  trims: [Int],
  now: Int,
  clock: Int,
}

// While the knife is ready, this move's shave is still to come.
spec fn Schedule.follows(self, line: [Order], spit: Spit, may_shave: Bool) -> Bool {
  finished = if may_shave { @clock - 1 } else { @clock }
  has_every_source(@sources, line, @start)
    and @start.size == spit.sides.size
    and @uses.size == spit.sides.size
    and @trims.size == spit.sides.size
    and @now <= finished
    and @uses.sum(use => use.cuts) + @trims.sum() <= finished
    and (every trims in @trims { trims >= 0 })
    and every i, side in spit.sides {
      is_on_schedule(
        side,
        @start[i],
        @uses[i],
        @trims[i],
        if i == spit.facing { finished } else { @clock },
      )
    }
}

spec fn Schedule.can_finish_in(self, moves: Int) -> Bool {
  can_finish(@sources, @uses, @now, @clock + moves)
}

proof fn follow_turn(plan: Schedule, line: [Order], spit: Spit, may_shave: Bool, next: Spit) {
  require plan.follows(line, spit, may_shave), is_turned(spit, next)
  claim Schedule { ..plan, clock: plan.clock + 1 }.follows(line, next, true)

  prove every i, side in spit.sides {
    is_on_schedule(
      next.sides[i],
      plan.start[i],
      plan.uses[i],
      plan.trims[i],
      if i == next.facing { plan.clock } else { plan.clock + 1 },
    )
  } by {
    spec (whole, use, trims) = (plan.start[i], plan.uses[i], plan.trims[i])

    if spit.is_far_side(i, next.facing) {
      grilling_keeps_schedule(side, whole, use, trims, plan.clock)
    }
  }
}

spec fn Schedule.trimmed(self, side: Int) -> Schedule {
  require 0 <= side < @trims.size

  Schedule { ..self, trims: @trims.with_item_at(side, @trims[side] + 1) }
}

proof fn follow_trim(plan: Schedule, line: [Order], spit: Spit, next: Spit) {
  require plan.follows(line, spit, true), is_shaved(spit, next)
  claim plan.trimmed(spit.facing).follows(line, next, false)

  i = spit.facing
  shaving_keeps_schedule(
    spit.sides[i],
    plan.start[i],
    plan.uses[i],
    plan.trims[i],
    plan.clock - 1,
    plan.clock,
  )
}

spec fn Schedule.served(self, source: Source) -> Schedule {
  require source.side < @uses.size, source.side < @trims.size, @sources.size > 0

  Schedule {
    ..self,
    sources: @sources[1..],
    uses: tallies_after(source, @uses, @now),
    trims: @trims.with_item_at(source.side, 0),
    now: move_for(source, @uses, @now),
  }
}

proof fn follow_serving(plan: Schedule, line: [Order], spit: Spit, next: Spit, source: Source) {
  require plan.follows(line, spit, true), is_shaved(spit, next)
  require line.size > 0, is_satisfied(line[0], spit.at_knife().cut())
  require is_source_at(source, plan.start, spit.facing, spit.at_knife().radius())
  claim source.depth >= plan.uses[source.side].cuts
  claim plan.served(source).follows(line[1..], next, false)

  i = spit.facing
  move = move_for(source, plan.uses, plan.now)
  served_cut_is_due(
    line[0],
    spit.sides[i],
    plan.start[i],
    plan.uses[i],
    plan.trims[i],
    plan.clock - 1,
  )
  prove plan.trims[i] <= plan.trims.sum()

  // The schedule fills this order no later than the real game does.
  prove move <= plan.clock
  shaving_keeps_schedule(
    spit.sides[i],
    plan.start[i],
    plan.uses[i],
    plan.trims[i],
    plan.clock - 1,
    move,
  )
}

// Goes through a win a step at a time, and keeps a schedule level with it or ahead.
proof fn follow_win(plan: Schedule, line: [Order], spit: Spit, may_shave: Bool, moves: Int) {
  require plan.follows(line, spit, may_shave), can_fill(line, spit, may_shave, moves)
  claim plan.can_finish_in(moves)
  decreases (max(moves + 1, 0), if may_shave { 1 } else { 0 })

  if line.size == 0 { return }
  prove every next: Spit {
    if is_turned(spit, next) and can_fill(line, next, true, moves - 1) { plan.can_finish_in(moves) }
  } by {
    follow_turn(plan, line, spit, may_shave, next)
    follow_win(Schedule { ..plan, clock: plan.clock + 1 }, line, next, true, moves - 1)
  }

  prove every next: Spit {
    if may_shave
        and is_shaved(spit, next)
        and can_fill(line_after_shave(line, spit), next, false, moves) {
      plan.can_finish_in(moves)
    }
  } by {
    spec i = spit.facing
    if is_satisfied(line[0], spit.at_knife().cut()) {
      served_cut_is_due(
        line[0],
        spit.sides[i],
        plan.start[i],
        plan.uses[i],
        plan.trims[i],
        plan.clock - 1,
      )

      prove every source in plan.sources[0] {
        if is_source_at(source, plan.start, i, spit.at_knife().radius()) {
          plan.can_finish_in(moves)
        }
      } by {
        follow_serving(plan, line, spit, next, source)
        follow_win(plan.served(source), line[1..], next, false, moves)
        prove can_finish_from(source, plan.sources[1..], plan.uses, plan.now, plan.clock + moves)
      }
    } else {
      follow_trim(plan, line, spit, next)
      follow_win(plan.trimmed(i), line, next, false, moves)
    }
  }
}

proof fn every_win_is_scheduled(sources: [List<Source>], uses: [Use], line: [Order], spit: Spit) {
  require has_every_source(sources, line, spit.sides)
  require uses.size == spit.sides.size, every use in uses { use == Use {} }
  claim every moves: Size {
    if can_fill(line, spit, false, moves) { can_finish(sources, tallies(uses), 0, moves) }
  }

  claim every moves: Size {
    if can_fill(line, spit, true, moves) { can_finish(sources, tallies(uses), 0, moves + 1) }
  }

  plan = Schedule {
    start: spit.sides,
    sources,
    uses: tallies(uses),
    trims: uses.map(_ => 0),
    now: 0,
    clock: 0,
  }

  prove every moves: Size {
    if can_fill(line, spit, false, moves) { can_finish(sources, tallies(uses), 0, moves) }
  } by {
    follow_win(plan, line, spit, false, moves)
  }

  prove every moves: Size {
    if can_fill(line, spit, true, moves) { can_finish(sources, tallies(uses), 0, moves + 1) }
  } by {
    follow_win(Schedule { ..plan, clock: 1 }, line, spit, true, moves)
  }
}

proof fn lost_places_leave_no_win(survey: Survey, game: Game) {
  require survey.covers(game)
  claim every i in game.plates.size..game.orders.size {
    every moves: Size {
      if every place in survey.places[i] {
        place.side < game.spit.sides.size and is_lost_at(place, game.spit.sides)
      } {
        not can_fill(game.waiting(), game.spit, false, moves)
      }
    }
  }

  prove every i in game.plates.size..game.orders.size {
    every moves: Size {
      if every place in survey.places[i] {
        place.side < game.spit.sides.size and is_lost_at(place, game.spit.sides)
      } {
        not can_fill(game.waiting(), game.spit, false, moves)
      }
    }
  } by {
    spoilage.spoiled_order_is_never_filled(game.orders[i], game.waiting(), game.spit, false, moves)
  }
}

// One survey serves for a whole search.
pub proof fn survey_still_covers(survey: Survey, start: Game, game: Game) {
  require survey.covers(start), follows_from(game, start)
  claim survey.covers(game)

  prove every i, side in game.spit.sides {
    side.radius() <= start.spit.sides[i].radius() and every radius in 1..=side.radius() {
      ingredients_at(side, radius) == ingredients_at(start.spit.sides[i], radius)
    }
  } by {
    remnant.remnant_keeps_its_cuts(side, start.spit.sides[i])
  }
}
