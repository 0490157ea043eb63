// How the page words the state of a game.
import ./rules/piece { Ingredient }
import ./rules/side { Side }
import ./rules/spit { Spit }

pub fn letter(side: Size) -> Text { "ABCDEFG"[side..side + 1] }

pub fn list_of(ingredients: [Ingredient]) -> Text { ingredients.map(it => it.name).join(", ") }

// The sides that would burn if `knife` were turned to the knife.
pub fn sides_at_risk(spit: Spit, knife: Size) -> List<Size> {
  spit.far_sides(knife).filter(side => spit.sides[side].grilled().has_burnt())
}

// What turning to a side would do, as in "cooks C D" or "burns D".
pub fn turn_outcome(spit: Spit, knife: Size) -> Text {
  burnt = sides_at_risk(spit, knife)
  if not burnt.is_empty() { return "burns {burnt.map(letter).join(" ")}" }
  "cooks {spit.far_sides(knife).map(letter).join(" ")}"
}

// All that the map shows of a side, for someone who can't see it.
pub fn describe(side: Side) -> Text {
  if side.is_bare() { return "Bare." }
  rings = side.rings.map(ring => {
    exposed = ring.exposed() else return "bare"
    buried =
      ring.layers[..ring.radius() - 1].reversed().map(piece => " over {piece.ingredient.name}")
    "{exposed.stage.name} {exposed.ingredient.name}{buried.join("")}"
  })

  "Cut: {list_of(side.cut().map(piece => piece.ingredient))}. Rings: {rings.join("; ")}."
}
