fn standings_of(totals: [(Str, Int)]) -> Standings {
  var standings = Standings.new()
  for (player, total) in totals { standings.set(player, total) }
  standings
}

test "players who tie share a rank, and the next rank is skipped" {
  standings = standings_of([("cy", 50), ("ann", 90), ("bo", 50), ("di", 0)])
  expect ["ann", "bo", "cy", "di"].map(player => standings.rank(player)) == [1, 2, 2, 4]
  expect standings.rank("ed") is none
}

test "a player moves when their total changes, and leaves when they have none" {
  var standings = standings_of([("ann", 90), ("bo", 50)])
  standings.set("bo", 91)
  expect standings.rank("bo") == 1 and standings.rank("ann") == 2

  standings.set("bo", none)
  expect standings.rank("bo") is none and standings.rank("ann") == 1
}
