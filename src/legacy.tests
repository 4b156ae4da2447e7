// These tests call the real Go code, in its sandbox.
import ./standings { row }
import ./store { Submission }

// Ann's best two are 90 and 70, with 30 in reserve. Bo and Cy tie.
fn opening() -> Board {
  var board = Board.open(Rules { best: 2, window: 7 })
  changes: List<Change> = [
    :submit(Submission { id: "a1", player: "ann", score: 90 }),
    :start_day(3),
    :submit(Submission { id: "a2", player: "ann", score: 30 }),
    :submit(Submission { id: "a3", player: "ann", score: 70 }),
    :submit(Submission { id: "c1", player: "cy", score: 130 }),
    :submit(Submission { id: "b1", player: "bo", score: 130 }),
  ]

  for change in changes { expect board.apply(change) is none }
  board
}

test "Go answers each kind of question" {
  board = opening()
  expect board.rank("cy") == :found(2) and board.rank("di") is :unranked
  expect board.page(1, Paging { size: 2 }) == [row(1, "ann", 160), row(2, "bo", 130)]
  expect board.page(1_000_000_000, Paging { size: 1_000_000_000 }).is_empty()
  expect board.rivals("bo", 1) == :found([row(1, "ann", 160), row(2, "cy", 130)])
  expect board.rivals("di", 1) is :unranked
  expect board.results("ann") == [
    Listed { id: "a1", score: 90, day: 0, status: :counted },
    Listed { id: "a3", score: 70, day: 3, status: :counted },
    Listed { id: "a2", score: 30, day: 3, status: :spare },
  ]
  expect board.results("di").is_empty()
}

test "Go replaces a result that's struck out, and drops one that has expired" {
  var board = opening()
  expect board.apply(:disqualify("a3")) is none
  expect board.page(2, Paging { size: 2 }) == [row(3, "ann", 120)]
  expect board.apply(:start_day(7)) is none
  expect board.page(2, Paging { size: 2 }) == [row(3, "ann", 30)]
}

test "each of Go's errors arrives as its refusal" {
  var board = opening()
  expect board.apply(:submit(Submission { id: "a1", player: "di", score: 5 })) == :id_in_use
  expect board.apply(:start_day(2)) == :day_has_passed
  expect board.apply(:disqualify("d1")) == :no_such_result
  expect board.apply(:disqualify("a1")) is none
  expect board.apply(:disqualify("a1")) == :already_struck_out
  expect board.apply(:reinstate("a2")) == :not_struck_out
  expect board.apply(:ban("di", none)) == :no_such_player
  expect board.apply(:unban("bo")) == :not_banned
  expect board.apply(:ban("bo", none)) is none
  expect board.apply(:ban("bo", 3)) == :already_banned
  expect board.apply(:submit(Submission { id: "b2", player: "bo", score: 5 })) == :player_banned
}
