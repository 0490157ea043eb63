// The line under the map, which says what has just happened and where things stand.
import ./words { letter, list_of }
import ./attempts/advice { Advice }
import ./attempts/rewind { Landing }
import ./cones/customers { Customer }
import ./rules/game { Game, Step }
import ./rules/order { Verdict }
import ./rules/winning { is_hopeless, moves_in }
import ./solver/estimate { Survey }

// `last_cut` is what became of the last step's cut, if that step was a shave.
pub fn commentary(game: Game, last_cut: Verdict?) -> Text {
  match game.status() {
    :won => "Everyone is served."
    :burnt =>
      "{burnt_sides(game)} burnt, and that ends the shift. Rewind to the mistake, or undo the turn."
    :cooking => if last_cut is some(verdict) {
      "{fate_of_cut(game, verdict)} {outlook(game)}"
    } else {
      outlook(game)
    }
  }
}

// Whether something has burnt, or a cut that the line needs has been thrown away.
pub fn is_lost(game: Game) -> Bool {
  // A player is never told to give up on a game that can be won.
  claim if result { is_hopeless(game) }

  proof winning.all_wins_count(game)
  game.status() == :burnt or Survey(game).fewest_moves(game) is none
}

fn burnt_sides(game: Game) -> Text {
  burnt = game.spit.far_sides(game.spit.facing).filter(side => game.spit.sides[side].has_burnt())
  "{if burnt.size == 1 { "Side" } else { "Sides" }} {burnt.map(letter).join(" and ")}"
}

fn fate_of_cut(game: Game, verdict: Verdict) -> Text {
  match verdict {
    :accepted => "{Customer.all[game.plates.size - 1].title} takes the plate."
    :not_done => "That cut wasn't done, so it's scrap."
    :wrong_ingredients => "That cut is scrap."
  }
}

fn outlook(game: Game) -> Text {
  if is_lost(game) {
    return "The cone can no longer fill every order. Rewind to the mistake."
  }

  name = Customer.all[game.plates.size].title
  side = letter(game.spit.facing)
  verdict = game.verdict()
    else return "{name} wants {list_of(game.waiting()[0].ingredients)}. Turn a side to the knife."

  match verdict {
    :accepted => "Side {side} is just what {name} ordered. Shave it!"
    :not_done => "Side {side} has what {name} wants, but it isn't done yet."
    :wrong_ingredients => "Side {side} isn't {name}'s order. Shave it for scrap, or turn again."
  }
}

// Why the side at the knife can't be shaved, given that it can't.
pub fn why_no_shave(game: Game) -> Text {
  match game.status() {
    :won => "There's no need to shave."
    :burnt => "It's too late to shave."
    :cooking if game.spit.at_knife().is_bare() =>
      "Side {letter(game.spit.facing)} has nothing left to shave."
    :cooking if game.moves == 0 => "A shave has to follow a turn."
    :cooking => "Only one shave can follow a turn."
  }
}

// Once a Rewind has landed, `game` is where it landed.
pub fn advice_in_words(game: Game, given: Advice) -> Text {
  match given {
    :thinking => "The chef is thinking…"
    :still_looking => "The chef hasn't found a way yet, and there may be none. Still looking…"
    :plan(steps) => "{instruction(game, steps[0])} {best_finish(game.moves + moves_in(steps))}"
    :no_way => "There's no way to finish from here. Rewind to the mistake."
    :looking_back => "The chef is looking back for the mistake…"
    :rewound(landing) => hindsight(game, landing)
  }
}

fn hindsight(game: Game, landing: Landing) -> Text {
  step = landing.mistake else return "You're on course for par."
  deed = if step is :turn(side) {
    "Turning to {letter(side)}"
  } else {
    "Shaving {letter(game.spit.facing)}"
  }

  harm = if landing.goal == :win { "lost the game" } else { "cost you par" }
  "{deed} {harm}. {best_finish(landing.finish)}"
}

fn best_finish(moves: Int) -> Text {
  "You can finish in {moves.with_noun("move", "moves")} in all."
}

fn instruction(game: Game, step: Step) -> Text {
  match step {
    :shave => "Shave {letter(game.spit.facing)}."
    :turn(side) if game.allows(:shave) => "Don't shave. Turn to {letter(side)}."
    :turn(side) => "Turn to {letter(side)}."
  }
}
