// What there is to play: the set levels, a special for each day, and any number of surprises.
import json { Json }
import time { Date }
import ../rules/game { Game }
import ../rules/notation { read_game }
import ../rules/winning { is_par, moves_in }
import ../solver/dealer { Puzzle, deal, house_recipe }
import ../solver/search { solve }
import ./levels { levels }

// Names a cone. It's cheap to pass about, whereas making the cone may take a deal.
pub type Choice = level(Size) | special(Date) | surprise(seed: Int)
pub Choice is Json

pub data Cone { choice: Choice, title: Text, note: Text, start: Game, par: Int }

pub fn Cone.new(choice: Choice) -> Cone {
  claim result.choice == choice and result.start.moves == 0

  // The page says that par can be done, and that it can't be done in fewer. For the levels, whose
  // pars are written by hand, see `every_level_has_the_right_par`.
  claim choice is :level(_) or is_par(result.start, result.par)

  match choice {
    :level(index) => {
      level = levels[index]
      start = read_game(level.sides, level.orders)
      Cone { choice, title: "{index + 1}. {level.name}", note: level.note, start, par: level.par }
    }
    :special(day) => {
      Puzzle { game, par } = deal(house_recipe, day.day_number())
      note = "Everyone gets this cone on {day}, and there's a new one the next day."
      Cone { choice, title: "The special for {day}", note, start: game, par }
    }
    :surprise(seed) => {
      Puzzle { game, par } = deal(house_recipe, seed)
      note = "This cone was stacked just for you, and it can be served in {par} moves."
      Cone { choice, title: "Chef's surprise", note, start: game, par }
    }
  }
}

fn has_right_par(index: Size) -> Bool {
  claim if result { is_par(Cone(:level(index)).start, Cone(:level(index)).par) }

  cone = Cone(:level(index))
  solve(cone.start, 100_000) is :plan(steps) and moves_in(steps) == cone.par
}

// The build runs the search on each level, so the page doesn't have to.
const are_pars_right: Bool = List.filled_by(levels.size, has_right_par).all(it => it)

pub proof fn every_level_has_the_right_par() { claim are_pars_right }

pub fn Choice.next_level(self) -> Choice? {
  :level(index) = self else return none
  if index + 1 < levels.size { :level(index + 1) } else { none }
}

pub fn Choice.is_special_before(self, other: Choice) -> Bool {
  self is :special(day) and other is :special(later) and day < later
}

// A win earns three stars at par, two within two more moves, and one otherwise.
pub fn stars(moves: Int, par: Size) -> Int {
  claim 1 <= result <= 3
  claim (result == 3) == (moves <= par)
  claim (result == 1) == (moves - par > 2)

  if moves <= par { 3 } else if moves <= par + 2 { 2 } else { 1 }
}

// Taking fewer moves never costs a star.
pub proof fn fewer_moves_never_hurt(fewer: Int, more: Int, par: Size) {
  claim if fewer <= more { stars(fewer, par) >= stars(more, par) }
}
