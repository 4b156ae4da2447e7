fn scores_of(list: [Score]) -> Scores {
  var scores = Scores.new()
  for score in list { scores.add(score) }
  scores
}

expect scores_of([30, 90, 10, 70]).total(3) == 190
expect scores_of([30, 90]).total(3) == 120
expect scores_of(List<Score>.filled(20, 1_000_000_000)).total(1_000_000_000) == 20_000_000_000

test "the next best score takes the place of one that's removed" {
  var scores = scores_of([30, 90, 10, 70])
  scores.remove(90)
  expect scores.total(2) == 100
}

test "only one of two equal scores is removed" {
  var scores = scores_of([50, 50])
  scores.remove(50)
  expect scores.total(2) == 50 and not scores.is_empty()

  scores.remove(50)
  expect scores.is_empty()
}
