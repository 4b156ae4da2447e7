// A season so far. Each change goes to the store, and then moves the players that it touched.
import ./standings { Count, Standings }
import ./store { Day, Result, Store, Submission }

// A total is the sum of a player's `best` results from the last `window` days, today included.
pub data Rules { best: Count, window: Count }

pub type Change = submit(Submission) | start_day(Day) | disqualify(id: Text) | reinstate(id: Text)

pub table Refusal    | reason: Str {
  id_in_use          | "that id is already in use"
  day_has_passed     | "that day has passed"
  no_such_result     | "there's no such result"
  already_struck_out | "that result is already struck out"
  not_struck_out     | "that result isn't struck out"
}

pub type Season {
  pub readonly rules: Rules,
  pub readonly standings: Standings,
  store: Store,
  today: Day,
  expired: Size,  // Results expire in the order that they came, so these are the first few.
}
  claim totals_are_right(@standings, @store, @rules.best)
  claim every each in @store.results { each.is_expired == (@today - each.day >= @rules.window) }
  claim every each in @store.results { each.day <= @today }
  claim is_queue(@store.results, @expired)

spec fn totals_are_right(standings: Standings, store: Store, best: Count) -> Bool {
  every player: Text { store.is_total(player, best, standings.totals.get(player)) }
}

// The results are oldest first, and just the first `expired` of them have expired.
spec fn is_queue(results: [Result], expired: Int) -> Bool {
  expired <= results.size
    and every at, each in results { each.is_expired == (at < expired) }
    and every j in 0..results.size {
      every i in 0..j { results[i].day <= results[j].day }
    }
}

pub fn Season.new(rules: Rules) -> Season {
  claim result.rules == rules and result.today == 0 and result.store.results.is_empty()

  Season { rules, standings: Standings.new(), store: Store.new(), today: 0, expired: 0 }
}

// Returns none if the change was made.
pub fn Season.apply(edit self, change: Change) -> Refusal? {
  claim if result is not none { identical(self, old self) }
  claim @rules == old @rules, change is :start_day(_) or @today == old @today
  claim result == (old self).refusal_of(change)
  claim if result is none { @follows(old self, change) }

  match change {
    :submit(submission) => @submit(submission)
    :start_day(day) => @start_day(day)
    :disqualify(id) => @disqualify(id)
    :reinstate(id) => @reinstate(id)
  }
}

// Why this change has to be refused, or none if it has to be made.
pub spec fn Season.refusal_of(self, change: Change) -> Refusal? {
  match change {
    :submit(submission) if @has_result(submission.id) => :id_in_use
    :start_day(day) if day < @today => :day_has_passed
    :disqualify(id) | :reinstate(id) if not @has_result(id) => :no_such_result
    :disqualify(id) if @has_struck_out(id) => :already_struck_out
    :reinstate(id) if not @has_struck_out(id) => :not_struck_out
    else => none
  }
}

spec fn Season.has_result(self, id: Text) -> Bool {
  @store.results.any(each => each.submission.id == id)
}

spec fn Season.has_struck_out(self, id: Text) -> Bool {
  @store.results.any(each => each.submission.id == id and each.is_struck_out)
}

// This is the earlier season with just this change made.
pub spec fn Season.follows(self, earlier: Season, change: Change) -> Bool {
  (before, after) = (earlier.store.results, @store.results)
  @rules == earlier.rules and match change {
    :submit(submission) =>
      @today == earlier.today and after == before + [Result { submission, day: @today }]
    :start_day(day) => @today == day and only_expiry_differs(before, after)
    :disqualify(id) => @today == earlier.today and only_struck_out(before, after, id)
    :reinstate(id) => @today == earlier.today and only_reinstated(before, after, id)
  }
}

fn Season.submit(edit self, submission: Submission) -> Refusal? {
  claim (result is none)
    == not (old @store.results).any(each => each.submission.id == submission.id)
  claim if result is none {
    @store.results == old @store.results + [Result { submission, day: @today }]
  }

  if @store.find(submission.id) is not none { return :id_in_use }
  @store.add(submission, @today)
  @standings.set(submission.player, @store.total(submission.player, @rules.best))
  none
}

fn Season.disqualify(edit self, id: Str) -> Refusal? {
  claim (result is none)
    == (old @store.results).any(each => each.submission.id == id and not each.is_struck_out)
  claim only_struck_out(old @store.results, @store.results, id)

  at = @store.find(id) else return :no_such_result
  if @store.results[at].is_struck_out { return :already_struck_out }
  @store.strike_out(at)
  player = @store.results[at].submission.player
  @standings.set(player, @store.total(player, @rules.best))
  none
}

spec fn only_struck_out(before: [Result], after: [Result], id: Str) -> Bool {
  after.size == before.size and every at, each in before {
    after[at] == Result { ..each, is_struck_out: each.is_struck_out or each.submission.id == id }
  }
}

fn Season.reinstate(edit self, id: Str) -> Refusal? {
  claim (result is none)
    == (old @store.results).any(each => each.submission.id == id and each.is_struck_out)
  claim only_reinstated(old @store.results, @store.results, id)

  at = @store.find(id) else return :no_such_result
  if not @store.results[at].is_struck_out { return :not_struck_out }
  @store.reinstate(at)
  player = @store.results[at].submission.player
  @standings.set(player, @store.total(player, @rules.best))
  none
}

spec fn only_reinstated(before: [Result], after: [Result], id: Str) -> Bool {
  after.size == before.size and every at, each in before {
    after[at] == Result { ..each, is_struck_out: each.is_struck_out and each.submission.id != id }
  }
}

fn Season.start_day(edit self, day: Day) -> Refusal? {
  claim (result is none) == (day >= old @today), @today == max(day, old @today)
  claim only_expiry_differs(old @store.results, @store.results)

  if day < @today { return :day_has_passed }
  @today = day
  while @store.results.get(@expired) is some(oldest) and day - oldest.day >= @rules.window {
    invariant totals_are_right(@standings, @store, @rules.best)
    invariant is_queue(@store.results, @expired)
    invariant only_expiry_differs(old @store.results, @store.results)
    invariant every each in @store.results {
      if each.is_expired { day - each.day >= @rules.window }
    }

    player = oldest.submission.player
    @store.expire(@expired)
    @standings.set(player, @store.total(player, @rules.best))
    @expired += 1
  }

  none
}

spec fn only_expiry_differs(before: [Result], after: [Result]) -> Bool {
  after.size == before.size
    and every at, each in after { each == Result { ..before[at], is_expired: each.is_expired } }
}
