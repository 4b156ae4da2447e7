// Gives every change and question to both leaderboards, and returns what each one said.
import ./counts { Count }
import ./legacy { Board }
import ./listing { Listed }
import ./season { Change, Lookup, Refusal, Rules, Season }
import ./standings { Paging, Row, neighbors_of, page_of }

pub type Question =
  | rank(player: Text)
  | page(number: Count, paging: Paging)
  | rivals(player: Text, each_side: Count)
  | results(player: Text)

pub type Answer =
  | accepted
  | refused(Refusal)
  | unranked
  | banned
  | rank(Int)
  | rows(List<Row>)
  | results(List<Listed>)

pub data Answers { tree: Answer, go: Answer }

pub type Shadow { pub readonly season: Season, board: Board }

pub fn Shadow.new(rules: Rules) -> Shadow {
  Shadow { season: Season.new(rules), board: Board.open(rules) }
}

// Each side gets the change even if the other refuses it.
pub fn Shadow.apply(edit self, change: Change) -> Answers {
  claim Season.apply.calls.size == 1 and Season.apply(change: change) called
  claim Board.apply.calls.size == 1 and Board.apply(change: change) called
  claim any Season.apply returned refusal { result.tree.gives_refusal(refusal) }
  claim any Board.apply returned refusal { result.go.gives_refusal(refusal) }

  // The change is judged by, and made to, the season that later questions are about.
  claim result.tree.gives_refusal((old @season).refusal_of(change))
  claim if result.tree is :accepted {
    @season.follows(old @season, change)
  } else {
    identical(@season, old @season)
  }

  Answers { tree: of_refusal(@season.apply(change)), go: of_refusal(@board.apply(change)) }
}

pub fn Shadow.ask(self, question: Question) -> Answers {
  claim is_right(@season, question, result.tree)
  claim go_said(question, result.go)
  claim Board.rank.calls.size
      + Board.page.calls.size
      + Board.rivals.calls.size
      + Board.results.calls.size
    == 1

  // A banned player is on no page, and is nobody's rival.
  claim if result.tree is :rows(rows) {
    every row in rows { not @season.bans.has(row.entry.player) }
  }

  match question {
    :rank(player) => Answers {
      tree: of_rank(@season.rank(player)),
      go: of_rank(@board.rank(player)),
    }
    :page(number, paging) => Answers {
      tree: :rows(@season.standings.page(number, paging)),
      go: :rows(@board.page(number, paging)),
    }
    :rivals(player, each_side) => Answers {
      tree: of_rivals(@season.rivals(player, each_side)),
      go: of_rivals(@board.rivals(player, each_side)),
    }
    :results(player) => Answers {
      tree: :results(@season.results(player)),
      go: :results(@board.results(player)),
    }
  }
}

fn of_refusal(refusal: Refusal?) -> Answer {
  if refusal is some(reason) { :refused(reason) } else { :accepted }
}

fn of_rank(rank: Lookup<Int>) -> Answer {
  match rank {
    :found(place) => :rank(place)
    :unranked => :unranked
    :banned => :banned
  }
}

fn of_rivals(rivals: Lookup<List<Row>>) -> Answer {
  match rivals {
    :found(rows) => :rows(rows)
    :unranked => :unranked
    :banned => :banned
  }
}

// The answer is the one that the site's rules give to this question.
spec fn is_right(season: Season, question: Question, answer: Answer) -> Bool {
  tree = season.standings
  entries = tree.entries()
  match question {
    :rank(player) | :rivals(player, _) if season.bans.has(player) => answer is :banned
    :rank(player) | :rivals(player, _) if not tree.totals.has(player) => answer is :unranked
    :rank(player) => answer is :rank(rank)
      and tree.totals.get(player) is some(mine)
      and rank == 1 + tree.totals.values().count(total => total > mine)
    :page(number, paging) =>
      answer is :rows(rows) and tree.shows(rows, page_of(entries, number, paging))
    :rivals(player, each_side) => answer is :rows(rows) and every at, entry in entries {
      if entry.player == player { tree.shows(rows, neighbors_of(entries, at, each_side)) }
    }
    :results(player) =>
      answer is :results(listed) and season.lists(listed, player) and season.adds_up(listed, player)
  }
}

// Go was asked this very question, and gave this answer.
spec fn go_said(question: Question, answer: Answer) -> Bool {
  match question {
    :rank(player) => any Board.rank(_, asked) returned rank {
      asked == player and answer.gives_rank(rank)
    }
    :page(number, paging) => any Board.page(_, asked, asked_paging) returned rows {
      asked == number and asked_paging == paging and answer == :rows(rows)
    }
    :rivals(player, each_side) => any Board.rivals(_, asked, asked_each_side) returned rivals {
      asked == player and asked_each_side == each_side and answer.gives_rivals(rivals)
    }
    :results(player) => any Board.results(_, asked) returned listed {
      asked == player and answer == :results(listed)
    }
  }
}

// These three mustn't call of_refusal, of_rank or of_rivals. Both sides' answers go through those,
// so a slip there could make two different answers look equal.
spec fn Answer.gives_refusal(self, refusal: Refusal?) -> Bool {
  if self is :refused(reason) { refusal == reason } else { self is :accepted and refusal is none }
}

spec fn Answer.gives_rank(self, rank: Lookup<Int>) -> Bool {
  match self {
    :rank(place) => rank == :found(place)
    :unranked => rank is :unranked
    :banned => rank is :banned
    else => false
  }
}

spec fn Answer.gives_rivals(self, rivals: Lookup<List<Row>>) -> Bool {
  match self {
    :rows(rows) => rivals == :found(rows)
    :unranked => rivals is :unranked
    :banned => rivals is :banned
    else => false
  }
}
