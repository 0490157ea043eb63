// A quick lower bound on the moves that a game still needs, which steers the search.
//
// Cooking never changes what a side's cuts are made of, so it's known in advance which cuts could
// fill each order. The bound tries every way of sharing them out, and supposes that nothing burns
// and that the grill is always where it's wanted.
import ../rules/game { Game }
import ../rules/order { Order, is_satisfied }
import ../rules/piece { Stage }
import ../rules/remnant { follows_from, ingredients_at, is_remnant }
import ../rules/side { Side, Stack }
import ../rules/spit { Spit }
import ../rules/winning { can_fill, is_shaved, is_turned, line_after_shave }
import ./spoilage { cannot_serve, is_spoiled }

part proofs/estimate

// Where a cut lies in the cone.
data Place { side: Size, radius: Size }

// For each order of one game, the cuts that have its ingredients.
pub type Survey { places: List<List<Place>> }

// A cut that would fill an order. It lies under `depth` others, and needs `heat` turns of grilling.
data Source { side: Size, depth: Int, heat: Int }

// How many cuts a side has given so far, and the move on which it gave the last.
data Use { cuts: Int = 0, move: Int = 0 }

// Whether the survey has every cut that's left in this game and has an order's ingredients.
pub spec fn Survey.covers(self, game: Game) -> Bool {
  @places.size == game.orders.size
    and every i, order in game.orders { has_every_place(@places[i], order, game.spit.sides) }
}

spec fn has_every_place(places: [Place], order: Order, sides: [Side]) -> Bool {
  every side, whole in sides {
    every radius in 1..=whole.radius() {
      if ingredients_at(whole, radius) == order.ingredients { places.has(Place { side, radius }) }
    }
  }
}

pub fn Survey.new(game: Game) -> Survey {
  claim result.covers(game)

  Survey { places: game.orders.map(order => places_of(order, game.spit.sides)) }
}

fn places_of(order: Order, sides: [Side]) -> List<Place> {
  claim has_every_place(result, order, sides)

  var places = List<Place>()
  for side, whole in sides {
    var rest = copy whole
    while not rest.is_bare() {
      invariant is_remnant(rest, whole) and has_every_place(places, order, sides[..side])
      invariant every radius in rest.radius() + 1..=whole.radius() {
        if ingredients_at(whole, radius) == order.ingredients { places.has(Place { side, radius }) }
      }

      proof remnant.next_cut_is_outermost(rest)
      proof remnant.remnant_keeps_its_cuts(rest, whole)
      if order.is_made_of(rest.cut()) { places.push(Place { side, radius: rest.radius() }) }
      rest = rest.shaved()
    }
  }

  places
}

// Counts from the next turn of the surveyed game, or of one that followed from it. It's none if
// the cone no longer holds the cuts that the line needs.
pub fn Survey.fewest_moves(self, game: Game) -> Int? {
  proved require @covers(game)

  // It's never too high.
  claim every moves: Size {
    if can_fill(game.waiting(), game.spit, false, moves) {
      result is some(bound) and bound <= moves
    }
  }

  // It's never none for a game that can be won, even by a shave that's left of this move.
  claim every moves: Size {
    if can_fill(game.waiting(), game.spit, game.allows(:shave), moves) { result is not none }
  }

  claim if game.waiting().is_empty() { result == 0 }

  sides = game.spit.sides
  sources =
    @places[game.plates.size..].map(places => places.filter_map(place => source_at(place, sides)))
  var uses = List.filled(sides.size, Use {})
  prove has_every_source(sources, game.waiting(), sides)
  proof every_win_is_scheduled(sources, uses, game.waiting(), game.spit)
  earliest_finish(sources, edit uses, 0)
}

// Whether someone in the line wants a plate whose every cut has gone or is spoiled.
pub fn Survey.has_spoiled_order(self, game: Game) -> Bool {
  proved require @covers(game)
  claim every moves: Size {
    if result { not can_fill(game.waiting(), game.spit, false, moves) }
  }

  proof lost_places_leave_no_win(self, game)
  @places[game.plates.size..].any(places => places.all(place => is_lost_at(place, game.spit.sides)))
}

fn is_lost_at(place: Place, sides: [Side]) -> Bool {
  sides[place.side].radius() < place.radius or is_spoiled(sides[place.side], place.radius)
}

fn source_at(place: Place, sides: [Side]) -> Source? {
  claim if place.side < sides.size and 1 <= place.radius <= sides[place.side].radius() {
    result is some(source) and is_source_at(source, sides, place.side, place.radius)
  }

  side = sides[place.side]
  depth = side.radius() - place.radius
  if depth < 0 { return none }

  // A piece in a hollow may cook before its cut is uncovered, so only those that can't are counted.
  reach = min(place.radius + 1, side.radius())
  var heat = 0
  for at, ring in side.rings {
    invariant heat == heat_of(side.rings[..at], place.radius, reach)

    if ring.radius() < reach { continue }
    heat = max(heat, Int(Stage.done) - Int(ring.layers[place.radius - 1].stage))
  }

  Source { side: place.side, depth, heat }
}

// `sources` has a list for each order that's left, and `now` is when the one before was filled.
fn earliest_finish(sources: [List<Source>], edit uses: [Use], now: Int) -> Int? {
  claim uses == old uses
  claim if sources.is_empty() { result == now }
  claim every limit: Int {
    if can_finish(sources, tallies(old uses), now, limit) {
      result is some(finish) and finish <= limit
    }
  }

  choices = sources.first() else return now
  shaves = uses.sum(use => use.cuts)
  var best: Int? = none
  for at, source in choices {
    invariant every limit: Int {
      every tried in choices[..at] {
        if can_finish_from(tried, sources[1..], tallies(uses), now, limit) {
          best is some(finish) and finish <= limit
        }
      }
    }

    before = uses[source.side]
    if source.depth < before.cuts { continue }

    // A side can't be trimmed and grilled in the same move, and no move has two shaves.
    trims = source.depth - before.cuts
    move = 1 + max(now, max(before.move + trims + source.heat, shaves + trims))
    uses[source.side] = Use { cuts: source.depth + 1, move }
    if earliest_finish(sources[1..], edit uses, move) is some(finish) {
      best = min(finish, best else finish)
    }

    uses[source.side] = before
  }

  best
}
