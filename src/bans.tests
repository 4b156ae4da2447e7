fn Bans.lift_all_ended(edit self, today: Day) -> List<Text> {
  var lifted = List<Text>()
  while @lift_next_ended(today) is some(player) { lifted.push(player) }
  lifted
}

test "each ban ends once it's old enough, whatever order they began in" {
  var bans = Bans.new()
  bans.add("ann", Ban { since: 0, days: 9 })
  bans.add("bo", Ban { since: 1, days: none })
  bans.add("cy", Ban { since: 2, days: 3 })
  bans.add("di", Ban { since: 2, days: 5 })
  expect bans.lift_all_ended(4).is_empty()
  expect bans.lift_all_ended(5) == ["cy"]
  expect bans.lift_all_ended(Int.max_value()) == ["di", "ann"]
  expect bans.by_player.keys() == ["bo"]
}

test "a lifted ban doesn't end a later one" {
  var bans = Bans.new()
  bans.add("cy", Ban { since: 0, days: 2 })
  bans.lift("cy")
  bans.add("cy", Ban { since: 1, days: each(none, some(2)) })
  expect bans.lift_all_ended(2).is_empty() and bans.has("cy")
}

test "a ban that ends on the same day as a lifted one ends once" {
  var bans = Bans.new()
  bans.add("cy", Ban { since: 0, days: 2 })
  bans.lift("cy")
  bans.add("cy", Ban { since: 1, days: 1 })
  expect bans.lift_all_ended(2) == ["cy"]
}
