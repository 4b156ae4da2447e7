// A season so far. Each change goes to the store or the bans, and then moves the players that it
// touched.
import ./bans { Ban, Bans }
import ./counts { Count }
import ./listing { Listed }
import ./standings { Row, Standings }
import ./store { Day, Result, Store, Submission }

// A total is the sum of a player's `best` results from the last `window` days, today included.
pub data Rules { best: Count, window: Count }

pub type Change =
  | submit(Submission)
  | start_day(Day)
  | disqualify(id: Text)
  | reinstate(id: Text)
  | ban(player: Text, days: Count?)
  | unban(player: Text)

// What's found about a player in the standings, or why they aren't there.
pub type Lookup<T> = found(T) | unranked | banned

pub table Refusal    | reason: Str {
  id_in_use          | "that id is already in use"
  day_has_passed     | "that day has passed"
  no_such_result     | "there's no such result"
  already_struck_out | "that result is already struck out"
  not_struck_out     | "that result isn't struck out"
  no_such_player     | "there's no such player"
  player_banned      | "that player is banned"
  already_banned     | "that player is already banned"
  not_banned         | "that player isn't banned"
}

pub type Season {
  pub readonly rules: Rules,
  pub readonly standings: Standings,
  pub readonly bans: Bans,
  store: Store,
  today: Day,
  expired: Size,  // Results expire in the order that they came, so these are the first few.
}
  claim totals_are_right(@standings, @store, @bans, @rules.best)
  claim every each in @store.results { each.is_expired == (@today - each.day >= @rules.window) }
  claim every each in @store.results { each.day <= @today }
  claim is_queue(@store.results, @expired)
  claim every _, ban in @bans.by_player { not ban.is_over(@today) }

spec fn totals_are_right(standings: Standings, store: Store, bans: Bans, best: Count) -> Bool {
  every player: Text {
    total = standings.totals.get(player)
    if bans.has(player) { total is none } else { store.is_total(player, best, total) }
  }
}

// The results are oldest first, and just the first `expired` of them have expired.
spec fn is_queue(results: [Result], expired: Int) -> Bool {
  expired <= results.size
    and every at, each in results { each.is_expired == (at < expired) }
    and every j in 0..results.size {
      every i in 0..j { results[i].day <= results[j].day }
    }
}

pub fn Season.new(rules: Rules) -> Season {
  claim result.rules == rules and result.today == 0 and result.store.results.is_empty()
  claim result.bans.by_player.is_empty()

  Season {
    rules,
    standings: Standings.new(),
    bans: Bans.new(),
    store: Store.new(),
    today: 0,
    expired: 0,
  }
}

// Returns none if the change was made.
pub fn Season.apply(edit self, change: Change) -> Refusal? {
  claim if result is not none { identical(self, old self) }
  claim @rules == old @rules, change is :start_day(_) or @today == old @today
  claim result == (old self).refusal_of(change)
  claim if result is none { @follows(old self, change) }

  match change {
    :submit(submission) => @submit(submission)
    :start_day(day) => @start_day(day)
    :disqualify(id) => @set_strike(id, true)
    :reinstate(id) => @set_strike(id, false)
    :ban(player, days) => @ban(player, days)
    :unban(player) => @unban(player)
  }
}

pub fn Season.rank(self, player: Str) -> Lookup<Int> {
  if @bans.has(player) { return :banned }
  :found(@standings.rank(player) else return :unranked)
}

pub fn Season.rivals(self, player: Str, each_side: Count) -> Lookup<List<Row>> {
  if @bans.has(player) { return :banned }
  :found(@standings.rivals(player, each_side) else return :unranked)
}

pub fn Season.known_players(self) -> List<Text> {
  claim every player: Text { result.has(player) == @knows(player) }

  @store.players()
}

// The list is empty only for a player who isn't known.
pub fn Season.results(self, player: Str) -> List<Listed> {
  claim @lists(result, player)
  claim @adds_up(result, player)

  proof listing_and_store_agree_on_eligible_scores(@store.results, player)
  listing.of(@store.results_of(player), @bans.has(player), @rules.best)
}

pub spec fn Season.lists(self, listed: [Listed], player: Text) -> Bool {
  own = @store.results.filter(each => each.submission.player == player)
  listing.lists(listed, own, @bans.has(player), @rules.best)
}

// The counted results make up the player's total, and without one they aren't in the standings.
pub spec fn Season.adds_up(self, listed: [Listed], player: Text) -> Bool {
  counted = listing.counted_scores(listed)
  match @standings.totals.get(player) {
    none => counted.is_empty()
    some(total) => not counted.is_empty() and total == counted.sum()
  }
}

// Why this change has to be refused, or none if it has to be made.
pub spec fn Season.refusal_of(self, change: Change) -> Refusal? {
  match change {
    :submit(submission) if @has_result(submission.id) => :id_in_use
    :submit(submission) if @bans.has(submission.player) => :player_banned
    :start_day(day) if day < @today => :day_has_passed
    :disqualify(id) | :reinstate(id) if not @has_result(id) => :no_such_result
    :disqualify(id) if @has_struck_out(id) => :already_struck_out
    :reinstate(id) if not @has_struck_out(id) => :not_struck_out
    :ban(player, _) | :unban(player) if not @knows(player) => :no_such_player
    :ban(player, _) if @bans.has(player) => :already_banned
    :unban(player) if not @bans.has(player) => :not_banned
    else => none
  }
}

pub spec fn Season.knows(self, player: Text) -> Bool {
  @store.results.any(each => each.submission.player == player)
}

spec fn Season.has_result(self, id: Text) -> Bool {
  @store.results.any(each => each.submission.id == id)
}

spec fn Season.has_struck_out(self, id: Text) -> Bool {
  @store.results.any(each => each.submission.id == id and each.is_struck_out)
}

// This is the earlier season with just this change made.
pub spec fn Season.follows(self, earlier: Season, change: Change) -> Bool {
  (before, after) = (earlier.store.results, @store.results)
  @rules == earlier.rules and bans_follow(earlier.bans, @bans, change, @today) and match change {
    :submit(submission) =>
      @today == earlier.today and after == before + [Result { submission, day: @today }]
    :start_day(day) => @today == day and only_expiry_differs(before, after)
    :disqualify(id) => @today == earlier.today and only_strike_differs(before, after, id, true)
    :reinstate(id) => @today == earlier.today and only_strike_differs(before, after, id, false)
    :ban(_, _) | :unban(_) => @today == earlier.today and after == before
  }
}

spec fn bans_follow(before: Bans, after: Bans, change: Change, today: Day) -> Bool {
  match change {
    :ban(player, days) => after.only_changes(before, player, Ban { since: today, days })
    :unban(player) => after.only_changes(before, player, none)
    :start_day(day) => only_ended_bans_differ(before, after, day)
    :submit(_) | :disqualify(_) | :reinstate(_) => identical(after, before)
  }
}

fn Season.submit(edit self, submission: Submission) -> Refusal? {
  claim (result is none)
    == (not (old self).has_result(submission.id) and not @bans.has(submission.player))
  claim if result is none {
    @store.results == old @store.results + [Result { submission, day: @today }]
  }

  if @store.find(submission.id) is not none { return :id_in_use }
  if @bans.has(submission.player) { return :player_banned }
  @store.add(submission, @today)
  update_total(edit @standings, @store, @bans, submission.player, @rules.best)
  none
}

// Strikes a result out, or undoes that.
fn Season.set_strike(edit self, id: Str, is_struck_out: Bool) -> Refusal? {
  claim (result is none)
    == ((old self).has_result(id) and (old self).has_struck_out(id) != is_struck_out)
  claim only_strike_differs(old @store.results, @store.results, id, is_struck_out)

  at = @store.find(id) else return :no_such_result
  if @store.results[at].is_struck_out == is_struck_out {
    return if is_struck_out { :already_struck_out } else { :not_struck_out }
  }

  if is_struck_out { @store.strike_out(at) } else { @store.reinstate(at) }
  update_total(edit @standings, @store, @bans, @store.results[at].submission.player, @rules.best)
  none
}

spec fn only_strike_differs(
  before: [Result],
  after: [Result],
  id: Str,
  is_struck_out: Bool,
) -> Bool {
  after.size == before.size and every at, each in before {
    after[at] == if each.submission.id == id { Result { ..each, is_struck_out } } else { each }
  }
}

fn Season.ban(edit self, player: Str, days: Count?) -> Refusal? {
  if not @store.knows(player) { return :no_such_player }
  if @bans.has(player) { return :already_banned }
  @bans.add(player, Ban { since: @today, days })
  update_total(edit @standings, @store, @bans, player, @rules.best)
  none
}

fn Season.unban(edit self, player: Str) -> Refusal? {
  if not @store.knows(player) { return :no_such_player }
  if not @bans.has(player) { return :not_banned }
  @bans.lift(player)
  update_total(edit @standings, @store, @bans, player, @rules.best)
  none
}

fn Season.start_day(edit self, day: Day) -> Refusal? {
  claim (result is none) == (day >= old @today), @today == max(day, old @today)
  claim only_expiry_differs(old @store.results, @store.results)
  claim only_ended_bans_differ(old @bans, @bans, day)

  if day < @today { return :day_has_passed }
  @today = day
  expire_results(edit @store, edit @expired, edit @standings, @bans, @rules, day)
  end_bans(edit @bans, edit @standings, @store, @rules.best, day)
  none
}

// This and end_bans take a season's fields, as its claims don't hold again until both have run.
fn expire_results(
  edit store: Store,
  edit expired: Size,
  edit standings: Standings,
  bans: Bans,
  rules: Rules,
  today: Day,
) {
  proved require totals_are_right(standings, store, bans, rules.best)
  proved require is_queue(store.results, expired)
  proved require every each in store.results {
    if each.is_expired { today - each.day >= rules.window }
  }

  while store.results.get(expired) is some(oldest) and today - oldest.day >= rules.window {
    // The totals are right after each result, and not only at the end.
    invariant totals_are_right(standings, store, bans, rules.best)
    invariant is_queue(store.results, expired)

    player = oldest.submission.player
    store.expire(expired)
    update_total(edit standings, store, bans, player, rules.best)
    expired += 1
  }
}

fn end_bans(edit bans: Bans, edit standings: Standings, store: Store, best: Count, today: Day) {
  proved require totals_are_right(standings, store, bans, best)

  while bans.lift_next_ended(today) is some(player) {
    invariant totals_are_right(standings, store, bans, best)
    invariant only_ended_bans_differ(old bans, bans, today)

    update_total(edit standings, store, bans, player, best)
  }
}

// Every change to a player's results or ban ends with this. A banned player's results can change,
// and that mustn't put them back in the standings.
fn update_total(edit standings: Standings, store: Store, bans: Bans, player: Str, best: Count) {
  standings.set(player, if bans.has(player) { none } else { store.total(player, best) })
}

spec fn only_ended_bans_differ(before: Bans, after: Bans, today: Day) -> Bool {
  every player: Text {
    after.by_player.get(player) == before.by_player.get(player)
      or (not after.has(player)
        and before.by_player.get(player) is some(ban)
        and ban.is_over(today))
  }
}

spec fn only_expiry_differs(before: [Result], after: [Result]) -> Bool {
  after.size == before.size
    and every at, each in after { each == Result { ..before[at], is_expired: each.is_expired } }
}

// A rank only counts the totals in the standings.
pub proof fn the_banned_lower_no_rank(season: Season) {
  claim every player, _ in season.standings.totals { not season.bans.by_player.has(player) }
}

// Past bans and undone strikes leave no trace. Two seasons with the same submissions, and the same
// strikes today, give the same total to a player who's banned in neither.
pub proof fn the_past_leaves_no_trace(a: Season, b: Season, player: Text) {
  require a.rules == b.rules, a.today == b.today
  require only_expiry_differs(a.store.results, b.store.results)
  require not a.bans.has(player), not b.bans.has(player)
  claim a.standings.totals.get(player) == b.standings.totals.get(player)
}

proof fn listing_and_store_agree_on_eligible_scores(results: [Result], player: Text) {
  claim listing.eligible_scores(results.filter(each => each.submission.player == player))
    == store.eligible_scores(results, player)
}
