// Gives every change and question to both leaderboards, and returns what each one said.
import ./legacy { Board }
import ./season { Change, Refusal, Rules, Season }
import ./standings { Count, Row }

pub type Question =
  | rank(player: Text)
  | page(number: Count, size: Count)
  | rivals(player: Text, each_side: Count)

pub type Answer = accepted | refused(Refusal) | unranked | rank(Int) | rows(List<Row>)

pub data Answers { tree: Answer, go: Answer }

pub type Shadow { pub readonly season: Season, board: Board }

pub fn Shadow.new(rules: Rules) -> Shadow {
  Shadow { season: Season.new(rules), board: Board.open(rules) }
}

// Each side gets the change even if the other refuses it.
pub fn Shadow.apply(edit self, change: Change) -> Answers {
  claim Season.apply.calls.size == 1 and Season.apply(change: change) called
  claim Board.apply.calls.size == 1 and Board.apply(change: change) called

  Answers { tree: of_refusal(@season.apply(change)), go: of_refusal(@board.apply(change)) }
}

pub fn Shadow.ask(self, question: Question) -> Answers {
  tree = @season.standings
  match question {
    :rank(player) => Answers { tree: of_rank(tree.rank(player)), go: of_rank(@board.rank(player)) }
    :page(number, size) => Answers {
      tree: :rows(tree.page(number, size)),
      go: :rows(@board.page(number, size)),
    }
    :rivals(player, each_side) => Answers {
      tree: of_rivals(tree.rivals(player, each_side)),
      go: of_rivals(@board.rivals(player, each_side)),
    }
  }
}

fn of_refusal(refusal: Refusal?) -> Answer {
  if refusal is some(reason) { :refused(reason) } else { :accepted }
}

fn of_rank(rank: Int?) -> Answer {
  if rank is some(place) { :rank(place) } else { :unranked }
}

fn of_rivals(rivals: List<Row>?) -> Answer {
  if rivals is some(rows) { :rows(rows) } else { :unranked }
}
