// A quick lower bound on the moves that a game still needs, which steers the search.
//
// Cooking never changes what a side's cuts are made of, so it's known in advance which cuts could
// fill each order. The bound tries every way of sharing them out, and supposes that nothing burns
// and that the grill is always where it's wanted.
import ../rules/game { Game }
import ../rules/order { Order }
import ../rules/piece { Stage }
import ../rules/side { Side }

// Where a cut lies in the cone.
data Place { side: Size, radius: Size }

// For each order of one game, the cuts that have its ingredients.
pub type Survey { places: List<List<Place>> }

// A cut that would fill an order. It lies under `depth` others, and needs `heat` turns of grilling.
data Source { side: Size, depth: Int, heat: Int }

// How many cuts a side has given so far, and the move on which it gave the last.
data Use { cuts: Int = 0, move: Int = 0 }

pub fn Survey.new(game: Game) -> Survey {
  Survey { places: game.orders.map(order => places_of(order, game.spit.sides)) }
}

fn places_of(order: Order, sides: [Side]) -> List<Place> {
  var places = List<Place>()
  for side, whole in sides {
    var rest = copy whole
    while not rest.is_bare() {
      if order.is_made_of(rest.cut()) { places.push(Place { side, radius: rest.radius() }) }
      rest = rest.shaved()
    }
  }

  places
}

// Counts from the next turn of the surveyed game, or of one that followed from it. It's none if
// the cone no longer holds the cuts that the line needs.
pub fn Survey.fewest_moves(self, game: Game) -> Int? {
  sides = game.spit.sides
  sources =
    @places[game.plates.size..].map(places => places.filter_map(place => source_at(place, sides)))
  var uses = List.filled(sides.size, Use {})
  earliest_finish(sources, edit uses, 0)
}

fn source_at(place: Place, sides: [Side]) -> Source? {
  side = sides[place.side]
  depth = side.radius() - place.radius
  if depth < 0 { return none }
  cut = side.rings.filter_map(ring => ring.layers.get(place.radius - 1))
  coolest = try cut.map(piece => Int(piece.stage)).min()
  Source { side: place.side, depth, heat: max(Int(Stage.done) - coolest, 0) }
}

// `sources` has a list for each order that's left, and `now` is when the one before was filled.
fn earliest_finish(sources: [List<Source>], edit uses: [Use], now: Int) -> Int? {
  choices = sources.first() else return now
  shaves = uses.sum(use => use.cuts)
  var best: Int? = none
  for source in choices {
    before = uses[source.side]
    if source.depth < before.cuts { continue }

    // A side can't be trimmed and grilled in the same move, and no move has two shaves.
    trims = source.depth - before.cuts
    move = 1 + max(now, max(before.move + trims + source.heat, shaves + trims))
    uses[source.side] = Use { cuts: source.depth + 1, move }
    if earliest_finish(sources[1..], edit uses, move) is some(finish) {
      best = min(finish, best else finish)
    }

    uses[source.side] = before
  }

  best
}
