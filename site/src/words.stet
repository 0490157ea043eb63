// How the page words the state of a game.
import ./rules/game { Game }
import ./rules/piece { Ingredient }
import ./rules/side { Side }
import ./rules/spit { Spit }

pub fn letter(side: Size) -> Text { "ABCDEFG"[side..side + 1] }

pub fn list_of(ingredients: [Ingredient]) -> Text { ingredients.map(it => it.name).join(", ") }

// A crisp piece burns wherever it's exposed, even in a hollow that the knife can't reach.
spec fn would_burn(spit: Spit, side: Size, knife: Size) -> Bool {
  side < spit.sides.size
    and knife < spit.sides.size
    and spit.is_far_side(side, knife)
    and any ring in spit.sides[side].rings { ring.exposed()?.stage == :crisp }
}

// The sides that would burn if `knife` were turned to the knife.
pub fn sides_at_risk(spit: Spit, knife: Size) -> List<Size> {
  claim if not spit.has_burnt() {
    every side: Size { result.has(side) == would_burn(spit, side, knife) }
  }

  spit.far_sides(knife).filter(side => spit.sides[side].grilled().has_burnt())
}

// What turning to a side would do, as in "cooks C D" or "burns D".
pub fn turn_outcome(spit: Spit, knife: Size) -> Text {
  claim if not spit.has_burnt() {
    result.starts_with("burns") == any side in 0..spit.sides.size { would_burn(spit, side, knife) }
  }

  burnt = sides_at_risk(spit, knife)
  if not burnt.is_empty() { return "burns {burnt.map(letter).join(" ")}" }
  "cooks {spit.far_sides(knife).map(letter).join(" ")}"
}

// No turn ends the game without a warning, and no safe one is warned of.
pub proof fn warns_of_just_the_turns_that_burn(game: Game, knife: Size) {
  claim if game.played(:turn(knife)) is some(turned) {
    if turn_outcome(game.spit, knife) returns words {
      words.starts_with("burns") == (turned.status() == :burnt)
    }
  }

  if game.played(:turn(knife)) is some(turned) {
    prove every i, side in turned.spit.sides { side.has_burnt() == would_burn(game.spit, i, knife) }
  }
}

// All that a side's button and the map under it show, for someone who can't see them.
pub fn describe_column(game: Game, side: Size) -> Text {
  spit = game.spit
  var words = ""
  if game.allows(:turn(side)) { words.add("This turn {turn_outcome(spit, side)}. ") }
  if side == spit.facing { words.add("At the knife. ") }
  if spit.is_far_side(side, spit.facing) { words.add("At the grill. ") }
  words + describe(spit.sides[side])
}

fn describe(side: Side) -> Text {
  if side.is_bare() { return "Bare." }
  rings = side.rings.map(ring => {
    exposed = ring.exposed() else return "bare"
    buried =
      ring.layers[..ring.radius() - 1].reversed().map(piece => " over {piece.ingredient.name}")
    "{exposed.stage.name} {exposed.ingredient.name}{buried.join("")}"
  })

  "Cut: {list_of(side.cut().map(piece => piece.ingredient))}. Rings: {rings.join("; ")}."
}
