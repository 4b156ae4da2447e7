fn store_of(submissions: [(Str, Str, Score)]) -> Store {
  var store = Store.new()
  for (id, player, score) in submissions { store.add(Submission { id, player, score }, 0) }
  store
}

test "results are found by id, and count only for their own player" {
  store = store_of([("a", "ann", 30), ("b", "bo", 90), ("c", "ann", 40)])
  expect store.find("c") == 2 and store.find("d") is none
  expect store.total("ann", 3) == 70 and store.total("ann", 1) == 40
  expect store.total("cy", 3) is none
}

test "a result that both expires and is struck out doesn't take an equal score with it" {
  var store = store_of([("a", "ann", 50), ("b", "ann", 50), ("c", "ann", 50)])
  store.expire(0)
  store.strike_out(0)
  store.strike_out(1)
  store.expire(1)
  expect store.total("ann", 3) == 50

  store.strike_out(2)
  expect store.total("ann", 3) is none
}
