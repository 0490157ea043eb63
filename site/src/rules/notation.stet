// A short way to write games down, for the menu and for tests.
//
// The letters m, p and o are meat, pepper and onion. A stack lists its layers from the skewer
// outward, and may end in the stage of its exposed piece, from 1 for seared to 4 for burnt. So
// "mpo2" is raw meat under raw pepper under done onion. A dash is a bare stack.
import ./game { Game, Step }
import ./order { Order }
import ./piece { Ingredient, Piece, Stage }
import ./side { Side, Stack }

fn ingredient(letter: u8) -> Ingredient {
  match letter {
    'm' => :meat
    'p' => :pepper
    'o' => :onion
    else => panic("An ingredient is written as m, p or o.")
  }
}

fn stack(word: Str) -> Stack {
  var layers = List<Piece>()
  for letter in word.bytes {
    if letter.to_digit(10) is some(stage) {
      layers[layers.size - 1].stage = Stage.all[stage]
    } else if letter != '-' {
      layers.push(Piece { ingredient: ingredient(letter) })
    }
  }

  Stack { layers }
}

// Reads one side's stacks, from top to bottom, as in "mp2 m - oo1".
pub fn read_side(text: Str) -> Side { Side { rings: text.words().list().map(stack) } }

// Reads a game from its sides and its orders, which are words such as "mp oom".
pub fn read_game(sides: [Str], orders: Str) -> Game {
  Game(sides.map(read_side), orders.words().list().map(read_order))
}

pub fn read_order(word: Str) -> Order { Order { ingredients: word.bytes.map(ingredient) } }

// Reads steps such as "C B/ D". A letter turns that side to the knife, and a slash shaves it.
pub fn read_steps(text: Str) -> List<Step> { text.bytes.filter(letter => letter != ' ').map(step) }

fn step(letter: u8) -> Step {
  if letter == '/' { :shave } else { :turn(letter - 'A') }
}
