// A season so far. Each change goes to the store, and then moves the players that it touched.
import ./standings { Count, Standings }
import ./store { Day, Result, Store, Submission }

// A total is the sum of a player's `best` results from the last `window` days, today included.
pub data Rules { best: Count, window: Count }

pub type Change = submit(Submission) | start_day(Day) | disqualify(id: Text)

pub table Refusal    | reason: Str {
  id_in_use          | "that id is already in use"
  day_has_passed     | "that day has passed"
  no_such_result     | "there's no such result"
  already_struck_out | "that result is already struck out"
}

pub type Season {
  pub readonly rules: Rules,
  pub readonly standings: Standings,
  store: Store,
  today: Day,
  expired: Size,  // Results expire in the order that they came, so these are the first few.
}
  claim totals_are_right(@standings, @store, @rules.best)
  claim every each in @store.results { each.is_expired == (@today - each.day >= @rules.window) }
  claim every each in @store.results { each.day <= @today }
  claim is_queue(@store.results, @expired)

spec fn totals_are_right(standings: Standings, store: Store, best: Count) -> Bool {
  every player: Text { store.is_total(player, best, standings.totals.get(player)) }
}

// The results are oldest first, and just the first `expired` of them have expired.
spec fn is_queue(results: [Result], expired: Int) -> Bool {
  expired <= results.size
    and every at, each in results { each.is_expired == (at < expired) }
    and every j in 0..results.size {
      every i in 0..j { results[i].day <= results[j].day }
    }
}

pub fn Season.new(rules: Rules) -> Season {
  claim result.rules == rules and result.today == 0 and result.store.results.is_empty()

  Season { rules, standings: Standings.new(), store: Store.new(), today: 0, expired: 0 }
}

// Returns none if the change was made.
pub fn Season.apply(edit self, change: Change) -> Refusal? {
  claim if result is not none { identical(self, old self) }
  claim @rules == old @rules, change is :start_day(_) or @today == old @today

  match change {
    :submit(submission) => @submit(submission)
    :start_day(day) => @start_day(day)
    :disqualify(id) => @disqualify(id)
  }
}

fn Season.submit(edit self, submission: Submission) -> Refusal? {
  claim (result is none)
    == not (old @store.results).any(each => each.submission.id == submission.id)
  claim if result is none {
    @store.results == old @store.results + [Result { submission, day: @today }]
  }

  if @store.find(submission.id) is not none { return :id_in_use }
  @store.add(submission, @today)
  @standings.set(submission.player, @store.total(submission.player, @rules.best))
  none
}

fn Season.disqualify(edit self, id: Str) -> Refusal? {
  claim (result is none)
    == (old @store.results).any(each => each.submission.id == id and not each.is_struck_out)
  claim @store.results.size == (old @store.results).size
  claim every at, before in old @store.results {
    @store.results[at]
      == Result { ..before, is_struck_out: before.is_struck_out or before.submission.id == id }
  }

  at = @store.find(id) else return :no_such_result
  if @store.results[at].is_struck_out { return :already_struck_out }
  @store.strike_out(at)
  player = @store.results[at].submission.player
  @standings.set(player, @store.total(player, @rules.best))
  none
}

fn Season.start_day(edit self, day: Day) -> Refusal? {
  claim (result is none) == (day >= old @today), @today == max(day, old @today)
  claim only_expiry_differs(old @store.results, @store.results)

  if day < @today { return :day_has_passed }
  @today = day
  while @store.results.get(@expired) is some(oldest) and day - oldest.day >= @rules.window {
    invariant totals_are_right(@standings, @store, @rules.best)
    invariant is_queue(@store.results, @expired)
    invariant only_expiry_differs(old @store.results, @store.results)
    invariant every each in @store.results {
      if each.is_expired { day - each.day >= @rules.window }
    }

    player = oldest.submission.player
    @store.expire(@expired)
    @standings.set(player, @store.total(player, @rules.best))
    @expired += 1
  }

  none
}

spec fn only_expiry_differs(before: [Result], after: [Result]) -> Bool {
  after.size == before.size
    and every at, each in after { each == Result { ..before[at], is_expired: each.is_expired } }
}
