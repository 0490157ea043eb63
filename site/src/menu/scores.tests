test "a worse win leaves the best score alone" {
  var scores = Scores()
  for moves in [6, 4, 5] { scores.record(:level(1), moves) }
  expect scores.best_for(:level(1)) == 4 and scores.best_for(:level(0)) is none
}

test "the first level that hasn't been won is the one to go on from" {
  var scores = Scores()
  for index in [0, 2] { scores.record(:level(index), 9) }
  expect scores.first_unplayed() == :level(1)
  for index in 0..levels.size { scores.record(:level(index), 9) }
  expect scores.first_unplayed() is none
}
