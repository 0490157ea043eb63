import ./notation { read_order, read_side }

fn verdict(order: Str, side: Str) -> Verdict { read_order(order).judge(read_side(side).cut()) }

test "done and crisp pieces are accepted" { expect verdict("mp", "m2 p3") == :accepted }

test "one piece that's raw, seared or burnt spoils the cut" {
  expect verdict("mp", each("m2 p", "m2 p1", "m4 p2")) == :not_done
}

test "an order has to match exactly, from top to bottom" {
  for side in ["p2 m2", "m2", "m2 p2 p2", "m2 o2", "- -"] {
    expect verdict("mp", side) == :wrong_ingredients
  }
}
