import json
import time { Date }

test "a worse win leaves the best score alone" {
  var scores = Scores()
  for moves in [6, 4, 5] { scores.record(:level(1), moves) }
  expect scores.best_for(:level(1)) == 4 and scores.best_for(:level(0)) is none
}

test "the first level that hasn't been won is the one to go on from" {
  var scores = Scores()
  for index in [0, 2] { scores.record(:level(index), 9) }
  expect scores.first_unplayed() == :level(1)
  for index in 0..levels.size { scores.record(:level(index), 9) }
  expect scores.first_unplayed() is none
}

test "each day's special has a score of its own, and a surprise has none" {
  days = [(2027, 1, 8), (2027, 1, 9), (2027, 2, 8), (2028, 1, 8)]
  specials = days.map(((year, month, day)) => Choice.special(Date { year, month, day }))
  var scores = Scores()
  for i, special in specials {
    expect scores.best_for(special) is none
    scores.record(special, 7 + i)
  }

  scores.record(:surprise(1), 7)
  expect specials.map(special => scores.best_for(special)) == [7, 8, 9, 10]
  expect scores.best_for(:surprise(1)) is none
}

// Players' browsers hold text like this, so an entry that's renamed would lose their scores.
test "scores that were saved before are still found" {
  scores = json.decode<Scores>(`{"best":{"level 1":2,"level 12":11,"special 2027-01-08":9}}`)
  expect scores.best_for(:level(0)) == 2 and scores.best_for(:level(11)) == 11
  expect scores.best_for(:special(Date { year: 2027, month: 1, day: 8 })) == 9
}
