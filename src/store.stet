// The result store: every result of the season, and for each player the scores that are eligible.
import ./counts { Count }
import ./scores { Score, Scores }

pub type Day = Int where it >= 0

pub data Submission { id: Text, player: Text, score: Score }

pub data Result {
  submission: Submission,
  day: Day,
  is_expired: Bool = false,
  is_struck_out: Bool = false,
}

pub type Store {
  pub readonly results: List<Result>,  // in the order that they were submitted
  position_by_id: Map<Text, Size>,
  scores_by_player: Map<Text, Scores>,         // just those of the results that are eligible
  positions_by_player: Map<Text, List<Size>>,  // those of all their results
}
  claim every id, at in @position_by_id { at < @results.size and @results[at].submission.id == id }
  claim every at, each in @results { @position_by_id.get(each.submission.id) == at }
  claim every player: Text {
    @positions_by_player.has(player) == @results.any(each => each.submission.player == player)
  }
  claim every player: Text {
    (@positions_by_player.get(player) else []) == positions_of(owners(@results), player)
  }
  claim every player: Text {
    every score: Score {
      scores_in(@scores_by_player, player).count_of(score)
        == @results.count(each => each.gives(player, score))
    }
  }

pub spec fn Result.is_eligible(self) -> Bool { not @is_expired and not @is_struck_out }

pub spec fn Result.is_eligible_for(self, player: Text) -> Bool {
  @submission.player == player and @is_eligible()
}

spec fn Result.gives(self, player: Text, score: Score) -> Bool {
  @is_eligible_for(player) and @submission.score == score
}

spec fn owners(results: [Result]) -> [Text] { results.map(each => each.submission.player) }

spec fn positions_of(players: [Text], player: Text) -> [Int] {
  claim every at in result { 0 <= at < players.size }

  last = players.last() else return []
  earlier = positions_of(players[..players.size - 1], player)
  if last == player { earlier + [players.size - 1] } else { earlier }
}

spec fn scores_in(scores_by_player: Map<Text, Scores>, player: Text) -> [Score] {
  claim scores.is_rising(result)

  if scores_by_player.get(player) is some(eligible) { eligible.list() } else { [] }
}

pub spec fn eligible_scores(results: [Result], player: Text) -> [Score] {
  claim result.size <= results.size

  results.filter(each => each.is_eligible_for(player)).map(each => each.submission.score)
}

// The site's rule for a total, said the slow way. A player with no eligible result has none.
pub spec fn Store.is_total(self, player: Text, best: Count, total: Int?) -> Bool {
  eligible = eligible_scores(@results, player)
  match total {
    none => eligible.is_empty()
    some(sum) => not eligible.is_empty() and sum == scores.sum_of_last(eligible.sorted(), best)
  }
}

pub fn Store.new() -> Store {
  claim result.results.is_empty()

  Store { results: [], position_by_id: Map(), scores_by_player: Map(), positions_by_player: Map() }
}

// Returns the position of the result that has this id.
pub fn Store.find(self, id: Str) -> Size? {
  claim (result is not none) == @results.any(each => each.submission.id == id)
  claim if result is some(at) {
    at < @results.size and every i, each in @results { (each.submission.id == id) == (i == at) }
  }

  @position_by_id.get(id)
}

pub fn Store.knows(self, player: Str) -> Bool {
  claim result == @results.any(each => each.submission.player == player)

  @positions_by_player.has(player)
}

pub fn Store.players(self) -> List<Text> {
  claim every player: Text {
    result.has(player) == @results.any(each => each.submission.player == player)
  }

  @positions_by_player.keys()
}

pub fn Store.results_of(self, player: Str) -> List<Result> {
  claim result == @results.filter(each => each.submission.player == player)

  proof positions_find_own_results(@results, player)
  positions = @positions_by_player.get(player) else return []
  positions.map(at => @results[at])
}

pub fn Store.total(self, player: Str, best: Count) -> Int? {
  claim @is_total(player, best, result)

  proof kept_scores_are_the_eligible_ones(self, player)
  eligible = try @scores_by_player.get(player)
  if eligible.is_empty() { none } else { eligible.total(best) }
}

pub fn Store.add(edit self, submission: Submission, day: Day) {
  proved require not @results.any(each => each.submission.id == submission.id)
  claim @results == old @results + [Result { submission, day }]

  @position_by_id[submission.id] = @results.size
  @positions_by_player.get_or_insert(submission.player, []).push(@results.size)
  @results.push(Result { submission, day })
  prove owners(@results)[..@results.size - 1] == owners(old @results)
  @scores_by_player.get_or_insert(submission.player, Scores.new()).add(submission.score)
}

pub fn Store.expire(edit self, at: Size) {
  require at < @results.size
  claim @results
    == (old @results).with_item_at(at, Result { ..(old @results)[at], is_expired: true })

  withdraw(edit @scores_by_player, @results[at])
  @results[at].is_expired = true
}

pub fn Store.strike_out(edit self, at: Size) {
  require at < @results.size
  claim @results
    == (old @results).with_item_at(at, Result { ..(old @results)[at], is_struck_out: true })

  withdraw(edit @scores_by_player, @results[at])
  @results[at].is_struck_out = true
}

pub fn Store.reinstate(edit self, at: Size) {
  require at < @results.size, @results[at].is_struck_out
  claim @results
    == (old @results).with_item_at(at, Result { ..(old @results)[at], is_struck_out: false })

  @results[at].is_struck_out = false
  if @results[at].is_expired { return }
  submission = @results[at].submission
  @scores_by_player.get_or_insert(submission.player, Scores.new()).add(submission.score)
}

// A result can both expire and be struck out, and its score must go only once.
fn withdraw(edit scores_by_player: Map<Text, Scores>, leaving: Result) {
  proved require if leaving.is_eligible() {
    scores_in(scores_by_player, leaving.submission.player).count_of(leaving.submission.score) > 0
  }

  claim every player: Text {
    every score: Score {
      scores_in(scores_by_player, player).count_of(score)
        == scores_in(old scores_by_player, player).count_of(score)
          - Int(leaving.gives(player, score))
    }
  }

  if leaving.is_expired or leaving.is_struck_out { return }
  edit eligible =
    scores_by_player.get(leaving.submission.player) else panic("an eligible score was lost")
  eligible.remove(leaving.submission.score)
}

proof fn kept_scores_are_the_eligible_ones(store: Store, player: Text) {
  claim scores_in(store.scores_by_player, player) == eligible_scores(store.results, player).sorted()

  kept = scores_in(store.scores_by_player, player)
  eligible = eligible_scores(store.results, player)
  prove every score: Score { kept.count_of(score) == eligible.count_of(score) } by {
    count_of_eligible(store.results, player, score)
  }

  prove is_permutation(kept, eligible)
}

proof fn count_of_eligible(results: [Result], player: Text, score: Score) {
  claim eligible_scores(results, player).count_of(score)
    == results.count(each => each.gives(player, score))
}

proof fn positions_find_own_results(results: [Result], player: Text) {
  spec own = results.filter(each => each.submission.player == player)
  spec positions = positions_of(owners(results), player)
  claim own.size == positions.size and every i, at in positions { own[i] == results[at] }

  if results.last() is some(last) {
    earlier = results[..results.size - 1]
    positions_find_own_results(earlier, player)
  }
}
