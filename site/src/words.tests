import ./rules/notation { read_game, read_side }

fn outcome_of_turning_to_b(sides: [Str]) -> Text { turn_outcome(read_game(sides, "m").spit, 1) }

test "a crisp piece in a hollow is warned of, though it isn't in the next cut" {
  expect outcome_of_turning_to_b(["mm p3", "m m", "m m"]) == "burns A"
}

test "a warning names just the sides that would burn" {
  expect outcome_of_turning_to_b(["m3", "m", "m3"]) == "burns A C"
  expect outcome_of_turning_to_b(["m3", "m3", "m3", "m2", "m3"]) == "burns E"
  expect outcome_of_turning_to_b(["m3", "m3", "m3", "m3", "m2", "-", "m3"]) == "cooks E F"
}

test "a description lists a cut from top to bottom, and says what's bare" {
  expect describe(read_side("mp3 - o2 pm"))
    == "Cut: pepper, meat. Rings: crisp pepper over meat; bare; done onion; raw meat over pepper."
  expect describe(read_side("- -")) == "Bare."
}

test "a column's description starts with what its turn would do, and where the side is" {
  game = read_game(["m", "p", "o", "m3", "-"], "m")
  expect List.filled_by(5, side => describe_column(game, side)) == [
    "At the knife. Cut: meat. Rings: raw meat.",
    "This turn burns D. Cut: pepper. Rings: raw pepper.",
    "This turn cooks A E. At the grill. Cut: onion. Rings: raw onion.",
    "This turn cooks A B. At the grill. Cut: meat. Rings: crisp meat.",
    "This turn cooks B C. Bare.",
  ]
}
