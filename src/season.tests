fn submission_of(id: Str, player: Str, score: Int) -> Change {
  :submit(Submission { id, player, score })
}

// Ann's best two are 90 and 70, with 30 in reserve. Bo has 80 and 60.
fn opening() -> Season {
  var season = Season.new(Rules { best: 2, window: 7 })
  changes: List<Change> = [
    submission_of("a1", "ann", 90),
    :start_day(3),
    submission_of("a2", "ann", 30),
    submission_of("a3", "ann", 70),
    submission_of("b1", "bo", 80),
    submission_of("b2", "bo", 60),
  ]

  for change in changes { expect season.apply(change) is none }
  season
}

test "the next best result takes the place of one that's struck out" {
  var season = opening()
  expect season.standings.totals.get("ann") == 160 and season.standings.rank("ann") == 1
  expect season.apply(:disqualify("a3")) is none
  expect season.standings.totals.get("ann") == 120 and season.standings.rank("ann") == 2
}

test "a result counts for exactly the window's days" {
  var season = opening()
  expect season.apply(:start_day(6)) is none
  expect season.standings.totals.get("ann") == 160
  expect season.apply(:start_day(7)) is none
  expect season.standings.totals.get("ann") == 100
}

test "an expired result doesn't come back to replace one that's struck out" {
  var season = opening()
  expect season.apply(:start_day(7)) is none and season.apply(:disqualify("a3")) is none
  expect season.standings.totals.get("ann") == 30
}

test "a day far in the future empties the standings" {
  var season = opening()
  expect season.apply(:start_day(Int.max_value())) is none
  expect season.standings.totals.is_empty()
}

test "each refusal has its reason" {
  var season = opening()
  expect season.apply(submission_of("a1", "cy", 5)) == :id_in_use
  expect season.apply(:start_day(2)) == :day_has_passed
  expect season.apply(:start_day(3)) is none
  expect season.apply(:disqualify("c1")) == :no_such_result
  expect season.apply(:disqualify("a1")) is none
  expect season.apply(:disqualify("a1")) == :already_struck_out
  expect season.apply(submission_of("a1", "ann", 90)) == :id_in_use
  expect season.apply(:reinstate("a2")) == :not_struck_out
  expect season.apply(:ban("cy", none)) == :no_such_player
  expect season.apply(:unban("bo")) == :not_banned
  expect season.apply(:ban("bo", none)) is none
  expect season.apply(:ban("bo", 3)) == :already_banned
  expect season.apply(submission_of("b3", "bo", 5)) == :player_banned
}

test "a reinstated result counts again, and expires when it always would have" {
  var season = opening()
  expect season.apply(:disqualify("a1")) is none and season.apply(:start_day(6)) is none
  expect season.apply(:reinstate("a1")) is none
  expect season.standings.totals.get("ann") == 160
  expect season.apply(:start_day(7)) is none
  expect season.standings.totals.get("ann") == 100
}

test "a result that expired while it was struck out doesn't come back" {
  var season = opening()
  expect season.apply(:disqualify("a1")) is none and season.apply(:start_day(7)) is none
  expect season.apply(:reinstate("a1")) is none
  expect season.standings.totals.get("ann") == 100
}
