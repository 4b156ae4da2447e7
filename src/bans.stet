// The bans that are in force. Their endings are queued, so a new day needn't look at every ban.
import ./counts { Count }
import ./store { Day }

// With no days, a ban lasts until it's lifted.
pub data Ban { since: Day, days: Count? }

data Ending { day: Day, player: Text }

pub type Bans {
  pub readonly by_player: Map<Text, Ban>,
  endings: Heap<Ending>,  // A lifted ban's stays here until its day comes.
}
  claim is_heap(@endings.items(), is_sooner)
  claim every player, ban in @by_player {
    if ban.end() is some(day) { @endings.items().has(Ending { day, player }) }
  }

pub spec fn Ban.is_over(self, today: Day) -> Bool { @days is some(days) and today - @since >= days }

// Returns the first day without the ban, or none if no season can get that far.
fn Ban.end(self) -> Day? { Day.of(try @since.checked_add(try @days)) }

fn is_sooner(a: Ending, b: Ending) -> Bool { a.day < b.day }

pub fn Bans.new() -> Bans {
  claim result.by_player.is_empty()

  Bans { by_player: Map(), endings: Heap() }
}

pub fn Bans.has(self, player: Str) -> Bool {
  claim result == (@by_player.get(player) is not none)

  @by_player.has(player)
}

// These are the earlier bans, except that this player's is now `ban`.
pub spec fn Bans.only_changes(self, earlier: Bans, player: Text, ban: Ban?) -> Bool {
  @by_player.get(player) == ban and every other: Text {
    other == player or @by_player.get(other) == earlier.by_player.get(other)
  }
}

pub fn Bans.add(edit self, player: Str, ban: Ban) {
  claim @only_changes(old self, player, ban)

  @by_player[player] = ban
  if ban.end() is some(day) { @endings.push(Ending { day, player }, is_sooner) }
}

pub fn Bans.lift(edit self, player: Str) {
  claim @only_changes(old self, player, none)

  _ = @by_player.swap_remove(player)
}

// Lifts one ban that has run its time, and returns whose it was, or none if there are no more.
pub fn Bans.lift_next_ended(edit self, today: Day) -> Text? {
  claim match result {
    some(player) => @only_changes(old self, player, none)
      and (old @by_player).get(player) is some(ban)
      and ban.is_over(today)
    none => identical(@by_player, old @by_player)
      and every _, ban in @by_player { not ban.is_over(today) }
  }

  while @endings.peek() is some(next) and next.day <= today {
    invariant identical(@by_player, old @by_player)

    ending = @endings.pop(is_sooner) else panic("the next ending was lost")

    // The player's ban may have been lifted since, or be a later one.
    if @by_player.get(ending.player) is some(ban) and ban.end() == ending.day {
      _ = @by_player.swap_remove(ending.player)
      return ending.player
    }
  }

  none
}
