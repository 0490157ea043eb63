import ./search { can_win_within, wins }

test "a dealt puzzle follows its recipe, and can be won in par" {
  set_time_limit(120s)
  for seed in 0..60 {
    Puzzle { game, par } = deal(house_recipe, seed)
    expect game.spit.sides.size == 5 and game.spit.sides.all(side => side.rings.size == 4)
    expect game.orders.size == 4 and game.moves == 0 and par >= 7
    expect solve(game, 10_000) is :plan(steps) and moves_in(steps) == par and wins(game, steps)
    expect not can_win_within(game, par - 1)
  }
}

test "a seed gives the same puzzle each time, and another seed gives another" {
  expect deal(house_recipe, 1) == deal(house_recipe, 1)
  expect deal(house_recipe, 1) != deal(house_recipe, 2)
}
