// What a customer asks for, and what they make of a cut.
import json { Json }
import ./piece { Ingredient, Piece }

// The ingredients are listed from top to bottom, as they come off the cone.
pub data Order { ingredients: List<Ingredient> }
pub Order is Json

pub type Verdict = accepted | wrong_ingredients | not_done

pub fn Order.is_made_of(self, cut: [Piece]) -> Bool {
  @ingredients == cut.map(piece => piece.ingredient)
}

pub spec fn is_satisfied(order: Order, plate: [Piece]) -> Bool {
  plate.size == order.ingredients.size and every i, piece in plate {
    piece.ingredient == order.ingredients[i] and piece.stage is :done | :crisp
  }
}

pub fn Order.judge(self, cut: [Piece]) -> Verdict {
  claim (result == :accepted) == is_satisfied(self, cut)
  claim (result != :wrong_ingredients)
    == (cut.size == @ingredients.size
      and every i, piece in cut { piece.ingredient == @ingredients[i] })

  if not @is_made_of(cut) { return :wrong_ingredients }
  if cut.all(piece => piece.is_done()) { :accepted } else { :not_done }
}
