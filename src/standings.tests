pub fn row(rank: Int, player: Str, total: Int) -> Row {
  Row { rank, entry: Entry { player, total } }
}

fn standings_of(totals: [(Str, Int)]) -> Standings {
  var standings = Standings.new()
  for (player, total) in totals { standings.set(player, total) }
  standings
}

test "players who tie share a rank, and the next rank is skipped" {
  standings = standings_of([("cy", 50), ("ann", 90), ("bo", 50), ("di", 0)])
  expect ["ann", "bo", "cy", "di"].map(player => standings.rank(player)) == [1, 2, 2, 4]
  expect standings.rank("ed") is none
}

test "a player moves when their total changes, and leaves when they have none" {
  var standings = standings_of([("ann", 90), ("bo", 50)])
  standings.set("bo", 91)
  expect standings.rank("bo") == 1 and standings.rank("ann") == 2

  standings.set("bo", none)
  expect standings.rank("bo") is none and standings.rank("ann") == 1
}

fn five_players() -> Standings {
  standings_of([("ed", 10), ("cy", 50), ("ann", 90), ("di", 50), ("bo", 50)])
}

fn brief(rows: [Row]) -> Text { rows.map(row => "{row.rank} {row.entry.player}").join(", ") }

test "a tie keeps its rank across the end of a page" {
  standings = five_players()
  expect brief(standings.page(1, Paging { size: 2 })) == "1 ann, 2 bo"
  expect brief(standings.page(2, Paging { size: 2 })) == "2 cy, 2 di"
  expect brief(standings.page(3, Paging { size: 2 })) == "5 ed"
  expect standings.page(4, Paging { size: 2 }).is_empty()
  expect standings.page(1_000_000_000, Paging { size: 1_000_000_000 }).is_empty()
  expect Standings.new().page(1, Paging { size: 2 }).is_empty()
}

test "a page runs on to the end of a tie, and the next begins after it" {
  (standings, paging) = (five_players(), Paging { size: 2, whole_ties: true })
  expect brief(standings.page(1, paging)) == "1 ann, 2 bo, 2 cy, 2 di"
  expect brief(standings.page(2, paging)) == "5 ed"
  expect standings.page(each(3, 1_000_000_000), paging).is_empty()
  expect Standings.new().page(1, paging).is_empty()
}

test "rivals are the players on each side, and there are fewer at the ends" {
  standings = five_players()
  expect standings.rivals("cy", 1).map(rows => brief(rows)) == "2 bo, 2 di"
  expect standings.rivals("ann", 2).map(rows => brief(rows)) == "2 bo, 2 cy"
  expect standings.rivals("di", 2).map(rows => brief(rows)) == "2 bo, 2 cy, 5 ed"
  expect standings.rivals("flo", 2) is none
  expect standings_of([("ann", 1)]).rivals("ann", 1_000_000_000) == some([])
}
