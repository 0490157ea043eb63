// A quick lower bound on the moves that a game still needs, which steers the search.
//
// Cooking never changes what a side's cuts are made of, so it's known in advance which cuts could
// fill each order. The bound tries every way of sharing them out, and supposes that nothing burns
// and that the grill is always where it's wanted.
import ../rules/game { Game }
import ../rules/order { Order }
import ../rules/piece { Piece, Stage }
import ../rules/side { Side }

// A cut that would fill an order. It lies under `depth` others, and needs `heat` turns of grilling.
data Source { side: Size, depth: Int, heat: Int }

// How many cuts a side has given so far, and the move on which it gave the last.
data Use { cuts: Int = 0, move: Int = 0 }

// Counts from the next turn. It's none if the cone no longer holds the cuts that the line needs.
pub fn fewest_moves(game: Game) -> Int? {
  cuts = game.spit.sides.map(cuts_of)
  sources = game.waiting().map(order => sources_for(order, cuts))
  var uses = List.filled(cuts.size, Use {})
  earliest_finish(sources, edit uses, 0)
}

// Every cut that a side has left, from the outside in.
fn cuts_of(side: Side) -> List<List<Piece>> {
  var cuts = List<List<Piece>>(), rest = side
  while not rest.is_bare() {
    cuts.push(rest.cut())
    rest = rest.shaved()
  }

  cuts
}

fn sources_for(order: Order, cuts_by_side: [List<List<Piece>>]) -> List<Source> {
  var sources = List<Source>()
  for side, cuts in cuts_by_side {
    for depth, cut in cuts {
      if order.is_made_of(cut) { sources.push(Source { side, depth, heat: heat_needed(cut) }) }
    }
  }

  sources
}

fn heat_needed(cut: [Piece]) -> Int {
  cut.map(piece => max(Int(Stage.done) - Int(piece.stage), 0)).max() else 0
}

// `sources` has a list for each order that's left, and `now` is when the one before was filled.
fn earliest_finish(sources: [List<Source>], edit uses: [Use], now: Int) -> Int? {
  choices = sources.first() else return now
  shaves = uses.sum(use => use.cuts)
  var best: Int? = none
  for source in choices {
    before = uses[source.side]
    if source.depth < before.cuts { continue }

    // A side can't be trimmed and grilled in the same move, and no move has two shaves.
    trims = source.depth - before.cuts
    move = 1 + max(now, max(before.move + trims + source.heat, shaves + trims))
    uses[source.side] = Use { cuts: source.depth + 1, move }
    if earliest_finish(sources[1..], edit uses, move) is some(finish) {
      best = min(finish, best else finish)
    }

    uses[source.side] = before
  }

  best
}
