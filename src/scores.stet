// One player's eligible scores. All of them are kept, and not just the best few, so that the next
// best is at hand when one is removed.
import ./counted_tree { Tree }
import ./counts { Count }

// With this limit, the sum of any Count of scores fits in 64 bits, here and in Go.
pub type Score = Int where 0 <= it <= 1_000_000_000

pub type Scores { rising: Tree<Score> }
  claim is_rising(@rising.items())

pub spec fn is_rising(scores: [Score]) -> Bool {
  every j in 0..scores.size {
    every i in 0..j { scores[i] <= scores[j] }
  }
}

pub spec fn Scores.list(self) -> [Score] { @rising.items() }

pub spec fn sum_of_last(scores: [Score], count: Count) -> Int {
  scores[max(scores.size - count, 0)..].sum()
}

pub fn Scores.new() -> Scores {
  claim result.list().is_empty()

  Scores { rising: Tree<Score>.new() }
}

pub fn Scores.is_empty(self) -> Bool {
  claim result == @list().is_empty()

  @rising.size() == 0
}

pub fn Scores.add(edit self, score: Score) {
  claim every other: Score {
    @list().count_of(other) == (old self).list().count_of(other) + Int(other == score)
  }

  @rising.insert(@position(score), score)
}

pub fn Scores.remove(edit self, score: Score) {
  proved require @list().has(score)
  claim every other: Score {
    @list().count_of(other) == (old self).list().count_of(other) - Int(other == score)
  }

  @rising.remove(@position(score))
}

pub fn Scores.total(self, best: Count) -> Int {
  claim result == sum_of_last(@list(), best)

  size = @rising.size()
  first = max(size - best, 0)
  var total = 0
  for at in first..size {
    invariant total == @list()[first..at].sum()

    total += @rising.get(at)
  }

  total
}

fn Scores.position(self, score: Score) -> Size {
  claim result <= @list().size
  claim every i, other in @list() { (i < result) == (other < score) }

  @rising.partition_point(other => other < score)
}
