// Lists one player's results, and says of each whether it counts toward their total.
import ./counts { Count }
import ./scores { Score }
import ./store { Result }

pub table Status | label: Str {
  struck_out     | "struck out"
  expired        | "expired"
  withheld       | "withheld"
  counted        | "counted"
  spare          | "spare"
}

pub data Listed { id: Text, score: Int, day: Int, status: Status }

pub fn of(take own: List<Result>, is_banned: Bool, best: Count) -> List<Listed> {
  claim lists(result, old own, is_banned, best)
  claim counted_scores(result).is_empty() == (is_banned or eligible_scores(old own).is_empty())
  claim is_banned
    or counted_scores(result).sum() == scores.sum_of_last(eligible_scores(old own).sorted(), best)

  own.sort_with(is_listed_before)
  proof best_come_first(own, old own, best)
  proof permutation_map(own, old own, each => line_for(each, is_banned))
  marked(own, is_banned, best)
}

// The list has each of these results once, in the site's order and with the right status.
pub spec fn lists(listed: [Listed], own: [Result], is_banned: Bool, best: Count) -> Bool {
  is_permutation(listed.map(each => uncounted(each)), own.map(each => line_for(each, is_banned)))
    and is_in_order(listed)
    and counts_the_first(listed, best)
}

spec fn uncounted(line: Listed) -> Listed {
  if line.status is :counted { Listed { ..line, status: :spare } } else { line }
}

// A result's line, if none were counted.
spec fn line_for(each: Result, is_banned: Bool) -> Listed {
  status: Status = if each.is_struck_out {
    :struck_out
  } else if each.is_expired {
    :expired
  } else if is_banned {
    :withheld
  } else {
    :spare
  }

  Listed { id: each.submission.id, score: each.submission.score, day: each.day, status }
}

spec fn is_in_order(listed: [Listed]) -> Bool {
  every j in 0..listed.size {
    every i in 0..j { may_precede(listed[i], listed[j]) }
  }
}

spec fn may_precede(a: Listed, b: Listed) -> Bool {
  a.score > b.score or (a.score == b.score and (a.day > b.day or (a.day == b.day and a.id <= b.id)))
}

spec fn counts_the_first(listed: [Listed], best: Count) -> Bool {
  every at, each in listed {
    if each.may_count() {
      (each.status is :counted) == (listed[..at].count(above => above.may_count()) < best)
    }
  }
}

// The result is eligible, and its player isn't banned.
spec fn Listed.may_count(self) -> Bool { @status is :counted | :spare }

pub spec fn counted_scores(listed: [Listed]) -> [Int] {
  listed.filter(each => each.status is :counted).map(each => each.score)
}

pub spec fn eligible_scores(own: [Result]) -> [Score] {
  claim result.size <= own.size

  own.filter(each => each.is_eligible()).map(each => each.submission.score)
}

spec fn first(eligible: [Score], count: Int) -> [Score] {
  eligible[..min(max(count, 0), eligible.size)]
}

fn is_listed_before(a: Result, b: Result) -> Bool {
  if a.submission.score != b.submission.score { return a.submission.score > b.submission.score }
  if a.day != b.day { return a.day > b.day }
  a.submission.id < b.submission.id
}

fn marked(ordered: [Result], is_banned: Bool, best: Count) -> List<Listed> {
  claim result.map(each => uncounted(each)) == ordered.map(each => line_for(each, is_banned))
  claim counts_the_first(result, best)
  claim counted_scores(result) == first(eligible_scores(ordered), if is_banned { 0 } else { best })

  var listed = List<Listed>(), counted = 0
  for at, each in ordered {
    invariant listed.size == at
    invariant counted == min(listed.count(above => above.may_count()), best)
    invariant counted == counted_scores(listed).size
    invariant counted_scores(listed)
      == first(eligible_scores(ordered[..at]), if is_banned { 0 } else { best })

    status = status_of(each.is_struck_out, each.is_expired, is_banned, counted < best)
    if status is :counted { counted += 1 }
    listed.push(Listed {
      id: each.submission.id,
      score: each.submission.score,
      day: each.day,
      status,
    })
  }

  listed
}

table status_of(is_struck_out: Bool, is_expired: Bool, is_banned: Bool, has_room: Bool) -> Status {
  true | _    | _    | _    => :struck_out
  _    | true | _    | _    => :expired
  _    | _    | true | _    => :withheld
  _    | _    | _    | true => :counted
  _    | _    | _    | _    => :spare
}

// The list has the best scores first, and the rule for a total has them last.
proof fn best_come_first(ordered: [Result], own: [Result], best: Count) {
  require is_permutation(ordered, own), ordered.sorted(is_listed_before)
  claim eligible_scores(ordered).size == eligible_scores(own).size
  claim first(eligible_scores(ordered), best).sum()
    == scores.sum_of_last(eligible_scores(own).sorted(), best)

  falling = eligible_scores(ordered)
  permutation_filter(ordered, own, each => each.is_eligible())
  permutation_map(
    ordered.filter(each => each.is_eligible()),
    own.filter(each => each.is_eligible()),
    each => each.submission.score,
  )
  prove is_permutation(falling, eligible_scores(own))
  prove every j in 0..falling.size {
    every i in 0..j { falling[i] >= falling[j] }
  }

  prove is_permutation(falling.reversed(), eligible_scores(own))
  prove falling.reversed() == eligible_scores(own).sorted()
  prove first(falling, best).reversed() == falling.reversed()[max(falling.size - best, 0)..]
}
