// The pieces that a cone is made of, and how they cook.
import json { Json }

pub type Ingredient = meat | pepper | onion
pub Ingredient is Json

// A piece goes through these in order, one for each turn that it spends at the grill.
pub type Stage = raw | seared | done | crisp | burnt
pub Stage is Json

pub data Piece { ingredient: Ingredient, stage: Stage = :raw }
pub Piece is Json

pub table next_stage(stage: Stage) -> Stage {
  :raw             => :seared
  :seared          => :done
  :done            => :crisp
  :crisp or :burnt => :burnt
}

// Cooking never skips a stage, and never stands still before the last.
claim every stage: Stage {
  Int(next_stage(stage)) == min(Int(stage) + 1, Int(Stage.burnt))
}

// A crisp piece still counts as done, but one more turn at the grill will burn it.
pub fn Piece.is_done(self) -> Bool {
  claim result == (Int(Stage.seared) < Int(@stage) < Int(Stage.burnt))

  @stage is :done | :crisp
}

pub fn Piece.cooked(self) -> Piece {
  claim result.ingredient == @ingredient
  claim Int(result.stage) == min(Int(@stage) + 1, Int(Stage.burnt))

  Piece { ..self, stage: next_stage(@stage) }
}
