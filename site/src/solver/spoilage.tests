import ../rules/notation { read_side }

test "a cut is spoiled by a piece that's two stages ahead of it, and that can't be trimmed off" {
  expect is_spoiled(read_side("mp m2"), 1) and not is_spoiled(read_side("mp m1"), 1)
  expect is_spoiled(read_side("mp1 m3"), 2) and not is_spoiled(read_side("mp2 m3"), 2)
  expect not is_spoiled(read_side("mp3 m"), 1)
  expect not is_spoiled(read_side("- -"), 1)
}
