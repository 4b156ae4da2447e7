// The older Go leaderboard, which is in the folder leaderboard/. legacy.go answers this port.
import ./counts { Count }
import ./listing { Listed }
import ./season { Change, Lookup, Refusal, Rules }
import ./standings { Paging, Row }

pub foreign type Board

pub port Legacy {
  Board.open(rules: Rules) -> Board
  Board.apply(edit self, change: Change) -> Refusal?
  Board.rank(self, player: Str) readonly -> Lookup<Int>
  Board.page(self, number: Count, paging: Paging) readonly -> List<Row>
  Board.rivals(self, player: Str, each_side: Count) readonly -> Lookup<List<Row>>
  Board.results(self, player: Str) readonly -> List<Listed>
}
