// What play leaves of a cone. It peels whole cuts and cooks what's exposed, so each cut's
// ingredients are fixed from the start. The solver relies on that.
import ./game { Game, Step }
import ./piece { Ingredient }
import ./side { Side, Stack, stands_out }

// The ingredients of the cut that lies at a radius, from top to bottom.
pub spec fn ingredients_at(side: Side, radius: Int) -> [Ingredient] {
  side.rings.filter_map(ring => ingredient_at(ring, radius))
}

spec fn ingredient_at(ring: Stack, radius: Int) -> Ingredient? {
  if 1 <= radius <= ring.layers.size { ring.layers[radius - 1].ingredient } else { none }
}

// Whether `rest` is `whole` cut back to some radius. Only its exposed pieces may have cooked.
pub spec fn is_remnant(rest: Side, whole: Side) -> Bool {
  rest.rings.size == whole.rings.size and every i, ring in rest.rings {
    ring.layers.size == min(whole.rings[i].layers.size, rest.radius())
      and every depth, piece in ring.layers {
        piece.ingredient == whole.rings[i].layers[depth].ingredient
          and (depth == ring.layers.size - 1 or piece == whole.rings[i].layers[depth])
      }
  }
}

pub spec fn are_remnants(rest: [Side], whole: [Side]) -> Bool {
  rest.size == whole.size and every i, side in rest { is_remnant(side, whole[i]) }
}

pub spec fn follows_from(game: Game, start: Game) -> Bool {
  game.orders == start.orders and are_remnants(game.spit.sides, start.spit.sides)
}

pub proof fn shaving_leaves_remnant(side: Side, whole: Side) {
  require is_remnant(side, whole), side.radius() > 0
  claim side.shaved().radius() == side.radius() - 1
  claim is_remnant(side.shaved(), whole)
}

pub proof fn remnant_keeps_its_cuts(rest: Side, whole: Side) {
  require is_remnant(rest, whole)
  claim rest.radius() <= whole.radius()
  claim every radius in 1..=rest.radius() {
    ingredients_at(rest, radius) == ingredients_at(whole, radius)
  }
}

pub proof fn next_cut_is_outermost(side: Side) {
  claim side.cut().map(piece => piece.ingredient) == ingredients_at(side, side.radius())

  outermost_of(side.rings, side)
}

proof fn outermost_of(rings: [Stack], side: Side) {
  require every ring in rings { side.rings.has(ring) }
  claim rings
      .filter_map(ring => if stands_out(ring, side) { ring.layers.last() } else { none })
      .map(piece => piece.ingredient)
    == rings.filter_map(ring => ingredient_at(ring, side.radius()))

  if rings.size > 0 { outermost_of(rings[..rings.size - 1], side) }
}

pub proof fn play_leaves_remnants(game: Game, step: Step, start: Game) {
  require follows_from(game, start)
  claim if game.played(step) is some(next) { follows_from(next, start) }
}
