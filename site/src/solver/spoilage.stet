// A cut can be lost long before anything burns. The grill cooks all that's exposed on a side at
// once, so a piece that's two stages ahead of one in the cut burns before that one is done.
import ../rules/order { Order, is_satisfied }
import ../rules/remnant { ingredients_at }
import ../rules/side { Side, Stack }
import ../rules/spit { Spit }
import ../rules/winning { can_fill, is_shaved, is_turned, line_after_shave }

part proofs/spoilage

// Whether the cut at this radius can never be served.
pub fn is_spoiled(side: Side, radius: Size) -> Bool {
  side.rings.any(ahead => side.rings.any(behind => burns_first(ahead, behind, radius)))
}

// A piece that lies farther out than the cut doesn't count, since it can be trimmed off in time.
fn burns_first(ahead: Stack, behind: Stack, radius: Size) -> Bool {
  1 <= ahead.radius() <= radius <= behind.radius()
    and Int(ahead.layers[ahead.radius() - 1].stage) >= Int(behind.layers[radius - 1].stage) + 2
}

// Whether every cut on this side that has the order's ingredients is spoiled.
pub spec fn cannot_serve(side: Side, order: Order) -> Bool {
  every radius in 1..=side.radius() {
    if ingredients_at(side, radius) == order.ingredients { is_spoiled(side, radius) }
  }
}
