import codec
import sha256
import ../draw/map { deepest }
import ../rules/notation { write_orders, write_side }
import ../rules/winning { moves_in }
import ../solver/search { can_win_within, solve }
import ./customers { Customer }

test "every level can be won, and its par is the fewest moves" {
  set_time_limit(120s)
  shift = Shift(:level(each(0..levels.size)))
  expect solve(shift.start, 100_000) is :plan(steps) and moves_in(steps) == shift.par
}

test "trying every sequence of steps wins each level in par, and in no fewer" {
  set_time_limit(120s)
  shift = Shift(:level(each(0..levels.size)))
  expect can_win_within(shift.start, shift.par) and not can_win_within(shift.start, shift.par - 1)
}

test "each day has its own special" {
  friday = Date { year: 2027, month: 1, day: 8 }
  saturday = Date { year: 2027, month: 1, day: 9 }
  expect Shift(:special(friday)).start == Shift(:special(friday)).start
  expect Shift(:special(friday)).start != Shift(:special(saturday)).start
}

fn special_on(day: Date) -> Text {
  shift = Shift(:special(day))
  sides = shift.start.spit.sides.map(write_side).join(", ")
  "{sides}; {write_orders(shift.start.orders)}; par {shift.par}"
}

// Everyone gets the same cone on a given day, and a saved best belongs to it. So if this fails, put
// back the change. The dealer's draws, the estimate and the search's order and budget all count.
test "a day's special never changes" {
  set_time_limit(120s)
  expect special_on(Date { year: 2027, month: 1, day: 8 })
    == "mppm oop mmmm po, oom1 mmmo1 oopm1 mp1, mopm pom mopm mm, mop moom mmm mmm, "
      + "ppp mmom ompp mmm; mm mm mp om; par 7"

  first = Date { year: 2027, month: 1, day: 1 }
  specials = first.through(Date { year: 2027, month: 2, day: 28 }).map(special_on)
  expect codec.hex(sha256.sha256(specials.join("\n")))
    == "e7a45188fefb71bd8e8443894fef637054b91ba76c6d4f898a20811224fa2570"
}

test "only a level before the last has a next one" {
  expect Choice.level(0).next_level() == :level(1)
  expect Choice.level(11).next_level() is none and Choice.surprise(1).next_level() is none
}

expect [5, 6, 7, 8].map(moves => stars(moves, 5)) == [3, 2, 2, 1]

test "every cone fits the map, and every order has a customer" {
  index = each(0..levels.size + 3)
  game = Shift(if index < levels.size { :level(index) } else { :surprise(index) }).start
  expect game.orders.size <= Customer.all.size
  for side in game.spit.sides {
    expect side.radius() <= deepest and side.rings.size == game.spit.at_knife().rings.size
  }
}
