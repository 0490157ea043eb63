// Why a game with a spoiled order can't be won: no turn or shave ever mends a spoiled cut, and
// nobody accepts one.
part of spoilage

proof fn grilling_mends_nothing(side: Side, order: Order) {
  require cannot_serve(side, order), not side.grilled().has_burnt()
  claim cannot_serve(side.grilled(), order)

  remnant.remnant_keeps_its_cuts(side.grilled(), side)
}

proof fn shaving_mends_nothing(side: Side, order: Order) {
  require cannot_serve(side, order), side.radius() > 0
  claim cannot_serve(side.shaved(), order)

  remnant.remnant_keeps_its_cuts(side.shaved(), side)
}

proof fn spoiled_cut_is_refused(side: Side, order: Order) {
  require cannot_serve(side, order), side.radius() > 0, not side.has_burnt()
  claim not is_satisfied(order, side.cut())

  remnant.next_cut_is_outermost(side)
}

pub proof fn spoiled_order_is_never_filled(
  order: Order,
  line: [Order],
  spit: Spit,
  may_shave: Bool,
  moves: Int,
) {
  require line.has(order), every side in spit.sides { cannot_serve(side, order) }
  claim not can_fill(line, spit, may_shave, moves)
  decreases (max(moves + 1, 0), if may_shave { 1 } else { 0 })

  if moves < 0 or spit.has_burnt() { return }
  prove every next: Spit {
    if is_turned(spit, next) and not next.has_burnt() { not can_fill(line, next, true, moves - 1) }
  } by {
    prove every i, side in next.sides { cannot_serve(side, order) } by {
      if spit.is_far_side(i, next.facing) { grilling_mends_nothing(spit.sides[i], order) }
    }

    spoiled_order_is_never_filled(order, line, next, true, moves - 1)
  }

  prove every next: Spit {
    if may_shave and is_shaved(spit, next) {
      not can_fill(line_after_shave(line, spit), next, false, moves)
    }
  } by {
    shaving_mends_nothing(spit.at_knife(), order)
    spoiled_cut_is_refused(spit.at_knife(), order)
    spoiled_order_is_never_filled(order, line_after_shave(line, spit), next, false, moves)
  }
}
