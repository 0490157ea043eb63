import ./notation { read_side }

test "a cut takes the pieces that stand out farthest, from top to bottom" {
  side = read_side("mp2 m3 oo1 -")
  expect side.cut()
    == [Piece { ingredient: :pepper, stage: :done }, Piece { ingredient: :onion, stage: :seared }]
  expect side.shaved() == read_side("m m3 o -")
}

test "a flush side loses a piece from every ring" {
  expect read_side("m p o").cut().size == 3
  expect read_side("m p o").shaved().is_bare()
}

test "a bare side has nothing to cut or to cook" {
  side = read_side("- -")
  expect side.cut().is_empty() and side.shaved() == side and side.grilled() == side
}

test "the grill cooks every exposed piece, even in a hollow, and no buried one" {
  expect read_side("mmp m1 oo2 -").grilled() == read_side("mmp1 m2 oo3 -")
}

test "a crisp piece burns on its next turn at the grill" {
  side = read_side("mm p3")
  expect not side.has_burnt() and side.grilled().has_burnt()
}

test "no piece is lost or made by a cut" (side: Side) {
  before = side.rings.sum(ring => ring.radius())
  expect side.shaved().rings.sum(ring => ring.radius()) + side.cut().size == before
}
