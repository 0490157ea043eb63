import ../cones/levels { levels }

// The game after steps that are written as in "C B/", all of which have to be allowed.
pub fn after_steps(game: Game, steps: Str) -> Game {
  game.after(read_steps(steps)) else panic("Not allowed.")
}

// The reverse of read_side, for a side whose buried pieces are raw.
pub fn write_side(side: Side) -> Text {
  stacks = side.rings.map(ring => {
    exposed = ring.exposed() else return "-"
    letters = ring.layers.map(piece => piece.ingredient.name[..1]).join("")
    if exposed.stage == :raw { letters } else { "{letters}{Int(exposed.stage)}" }
  })

  stacks.join(" ")
}

pub fn write_orders(orders: [Order]) -> Text {
  orders.map(order => order.ingredients.map(it => it.name[..1]).join("")).join(" ")
}

test "every level is read just as it's written" {
  level = levels[each(0..levels.size)]
  game = read_game(level.sides, level.orders)
  expect game.spit.sides.map(write_side) == level.sides
  expect write_orders(game.orders) == level.orders
}
