// A cut can be lost long before anything burns. The grill cooks all that's exposed on a side at
// once, so a piece that's two stages ahead of one in the cut burns before that one is done.
import ../rules/side { Side, Stack }

// Whether the cut at this radius can never be served.
pub fn is_spoiled(side: Side, radius: Size) -> Bool {
  side.rings.any(ahead => side.rings.any(behind => burns_first(ahead, behind, radius)))
}

// A piece that lies farther out than the cut doesn't count, since it can be trimmed off in time.
fn burns_first(ahead: Stack, behind: Stack, radius: Size) -> Bool {
  1 <= ahead.radius() <= radius <= behind.radius()
    and Int(ahead.layers[ahead.radius() - 1].stage) >= Int(behind.layers[radius - 1].stage) + 2
}
