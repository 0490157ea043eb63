import ../draw/map { deepest }
import ../solver/search { moves_in, solve }
import ./customers { Customer }

test "every level can be won, and its par is the fewest moves" {
  set_time_limit(120s)
  shift = Shift(:level(each(0..levels.size)))
  expect solve(shift.start, 100_000) is :plan(steps) and moves_in(steps) == shift.par
}

test "each day has its own special" {
  friday = Date { year: 2027, month: 1, day: 8 }
  saturday = Date { year: 2027, month: 1, day: 9 }
  expect Shift(:special(friday)).start == Shift(:special(friday)).start
  expect Shift(:special(friday)).start != Shift(:special(saturday)).start
}

test "only a level before the last has a next one" {
  expect Choice.level(0).next_level() == :level(1)
  expect Choice.level(11).next_level() is none and Choice.surprise(1).next_level() is none
}

expect [5, 6, 7, 8].map(moves => stars(moves, 5)) == [3, 2, 2, 1]

test "every cone fits the map, and every order has a customer" {
  index = each(0..levels.size + 3)
  game = Shift(if index < levels.size { :level(index) } else { :surprise(index) }).start
  expect game.orders.size <= Customer.all.size
  for side in game.spit.sides {
    expect side.radius() <= deepest and side.rings.size == game.spit.at_knife().rings.size
  }
}
