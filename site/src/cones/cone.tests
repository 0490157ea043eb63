import codec
import sha256
import ../draw/map { deepest }
import ../rules/notation { write_orders, write_side }
import ../rules/winning { moves_in }
import ../solver/search { can_win_within, solve }
import ./customers { Customer }

test "every level can be won, and its par is the fewest moves" {
  set_time_limit(120s)
  cone = Cone(:level(each(0..levels.size)))
  expect solve(cone.start, 100_000) is :plan(steps) and moves_in(steps) == cone.par
}

test "trying every sequence of steps wins each level in par, and in no fewer" {
  set_time_limit(120s)
  cone = Cone(:level(each(0..levels.size)))
  expect can_win_within(cone.start, cone.par) and not can_win_within(cone.start, cone.par - 1)
}

test "each day has its own special" {
  friday = Date { year: 2027, month: 1, day: 8 }
  saturday = Date { year: 2027, month: 1, day: 9 }
  expect Cone(:special(friday)).start == Cone(:special(friday)).start
  expect Cone(:special(friday)).start != Cone(:special(saturday)).start
}

fn special_on(day: Date) -> Text {
  cone = Cone(:special(day))
  sides = cone.start.spit.sides.map(write_side).join(", ")
  "{sides}; {write_orders(cone.start.orders)}; par {cone.par}"
}

// Everyone gets the same cone on a given day, and a saved best belongs to it. So if this fails, put
// back the change. The dealer's draws, the estimate and the search's order and budget all count.
test "a day's special never changes" {
  set_time_limit(120s)
  expect special_on(Date { year: 2027, month: 1, day: 8 })
    == "mppm oop mmmm po, oom1 mmmo1 oopm1 mp1, mopm pom mopm mm, mop moom mmm mmm, "
      + "ppp mmom ompp mmm; mm mm mp om; par 7"

  first = Date { year: 2027, month: 1, day: 1 }
  specials = first.through(Date { year: 2027, month: 2, day: 28 }).map(special_on)
  expect codec.hex(sha256.sha256(specials.join("\n")))
    == "e7a45188fefb71bd8e8443894fef637054b91ba76c6d4f898a20811224fa2570"
}

// A small change to the search can alter just a few days in a year, so these cover all of 2027.
const monthly_digests: [Str] = [
  "68726bf716955e5b", "3ba2d26ffe748b75", "7b6d6baf4d6fd920", "9e98a7cae200086d",
  "bfbaa46e9c5f909b", "36c98a7fe25a1eeb", "b564da02db4cb17e", "0894e02e8325598e",
  "28cebf9ff715a33c", "9a3d91043624c5d5", "34c80ebb70f25f43", "ae87455255d00e33",
]

test "no special of 2027 ever changes" {
  set_time_limit(120s)
  month = each(1..=12)
  year = Date { year: 2027, month: 1, day: 1 }.through(Date { year: 2027, month: 12, day: 31 })
  specials = year.filter(day => day.month == month).map(special_on)
  expect codec.hex(sha256.sha256(specials.join("\n")))[..16] == monthly_digests[month - 1]
}

test "only a level before the last has a next one" {
  expect Choice.level(0).next_level() == :level(1)
  expect Choice.level(11).next_level() is none and Choice.surprise(1).next_level() is none
}

expect [5, 6, 7, 8].map(moves => stars(moves, 5)) == [3, 2, 2, 1]

test "every cone fits the map, and every order has a customer" {
  index = each(0..levels.size + 3)
  game = Cone(if index < levels.size { :level(index) } else { :surprise(index) }).start
  expect game.orders.size <= Customer.all.size
  for side in game.spit.sides {
    expect side.radius() <= deepest and side.rings.size == game.spit.at_knife().rings.size
  }
}
