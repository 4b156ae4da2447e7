// Compares both leaderboards with a model that's written from the spec, and calls neither of them.
import ./listing { Status }
import ./standings { Entry }
import ./store { Submission }

type Played { id: Text, player: Text, score: Int, day: Int, is_struck_out: Bool = false }

type Model {
  best: Int,
  window: Int,
  today: Int = 0,
  played: List<Played> = [],
  banned: Map<Text, Int?> = Map(),  // with the days that are left, if the ban ends by itself
}

fn Model.apply(edit self, change: Change) -> Answer {
  match change {
    :submit(Submission { id, player, score }) => {
      if @played.any(earlier => earlier.id == id) { return :refused(:id_in_use) }
      if @banned.has(player) { return :refused(:player_banned) }
      @played.push(Played { id, player, score, day: @today })
    }
    :start_day(day) => {
      if day < @today { return :refused(:day_has_passed) }
      for player, left in copy @banned { @banned[player] = left.map(days => days - (day - @today)) }
      @banned.retain((_, left) => left is not some(days) or days > 0)
      @today = day
    }
    :disqualify(id) => {
      at = @played.find_where(earlier => earlier.id == id) else return :refused(:no_such_result)
      if @played[at].is_struck_out { return :refused(:already_struck_out) }
      @played[at].is_struck_out = true
    }
    :reinstate(id) => {
      at = @played.find_where(earlier => earlier.id == id) else return :refused(:no_such_result)
      if not @played[at].is_struck_out { return :refused(:not_struck_out) }
      @played[at].is_struck_out = false
    }
    :ban(player, _) | :unban(player) if not @played.any(one => one.player == player) =>
      return :refused(:no_such_player)
    :ban(player, days) => {
      if @banned.has(player) { return :refused(:already_banned) }
      @banned[player] = days
    }
    :unban(player) => if @banned.swap_remove(player) is none { return :refused(:not_banned) }
  }

  :accepted
}

fn Model.rows(self) -> List<Row> {
  eligible = @played.filter(
    one => not one.is_struck_out and one.day + @window > @today and not @banned.has(one.player)
  )
  entries = eligible.group_by(one => one.player).map((player, own) => Entry {
    player,
    total: own.map(one => one.score).sorted().last_items(@best).sum(),
  })

  rows =
    entries.map(entry => Row { rank: 1 + entries.count(other => other.total > entry.total), entry })
  rows.sorted_by(row => (row.rank, row.entry.player[..]))
}

// Puts each row on the latest page if it belongs there, and otherwise on a new one.
fn deal(rows: [Row], paging: Paging) -> List<List<Row>> {
  var pages = List<List<Row>>()
  for row in rows {
    belongs = pages.last() is some(page)
      and (page.size < paging.size
        or (paging.whole_ties and page.last()?.entry.total == row.entry.total))
    if belongs { pages[pages.size - 1].push(row) } else { pages.push([row]) }
  }

  pages
}

fn Model.results(self, player: Str) -> List<Listed> {
  own = @played.filter(one => one.player == player)
  var listed =
    own.map(one => Listed { id: one.id, score: one.score, day: one.day, status: @status(one) })
  listed.sort_by(one => (-one.score, -one.day, one.id[..]))
  for _ in 0..@best {
    if listed.find_where(one => one.status is :spare) is some(at) { listed[at].status = :counted }
  }

  listed
}

fn Model.status(self, one: Played) -> Status {
  if one.is_struck_out { return :struck_out }
  if one.day + @window <= @today { return :expired }
  if @banned.has(one.player) { :withheld } else { :spare }
}

fn Model.ask(self, question: Question) -> Answer {
  rows = @rows()
  match question {
    :rank(player) | :rivals(player, _) if @banned.has(player) => :banned
    :rank(player) =>
      :rank((rows.first_where(row => row.entry.player == player) else return :unranked).rank)
    :page(number, paging) => :rows(copy deal(rows, paging).get(number - 1) else [])
    :rivals(player, each_side) => {
      at = rows.find_where(row => row.entry.player == player) else return :unranked
      :rows(rows[..at].last_items(each_side) + rows[at + 1..].first_items(each_side))
    }
    :results(player) => :results(@results(player))
  }
}

// There are few of each thing, so that ties and clashes are common. The names test byte order.
const players: List<Text> = ["ann", "Ann", "anna", "bo", "émile", "zoë", "😀", "ｚ"]

type Few = Int where 1 <= it <= 4
type Player = Int where 0 <= it < 8
type Id = Int where 0 <= it < 40
type Points = Int where 0 <= it <= 3
type Days = Int where -1 <= it <= 2

type Step =
  | play(List<(Id, Player, Points)>)
  | wait(Days)
  | disqualify(Id)
  | reinstate(Id)
  // strikes out or reinstates each of their results, as few ids come up twice
  | reverse_all(Player)
  | ban(Player, Few?)
  | unban(Player)

fn Step.changes(self, model: Model) -> List<Change> {
  match self {
    :play(games) => games.map(((id, player, score)) => Change.submit(Submission {
      id: "{id}",
      player: players[player],
      score,
    }))
    :wait(days) => [:start_day(max(model.today + days, 0))]
    :disqualify(id) => [:disqualify("{id}")]
    :reinstate(id) => [:reinstate("{id}")]
    :reverse_all(player) => model.played
      .filter(one => one.player == players[player])
      .map(one => if one.is_struck_out {
        Change.reinstate(one.id)
      } else {
        Change.disqualify(one.id)
      })
    :ban(player, days) => [:ban(players[player], days)]
    :unban(player) => [:unban(players[player])]
  }
}

fn expect_both(answers: Answers, expected: Answer) {
  expect answers == Answers { tree: expected, go: expected }
}

test "both leaderboards agree with the model after every step" (
  best: Few,
  window: Few,
  size: Few,
  steps: List<Step>,
) {
  var both = Shadow.new(Rules { best, window }), model = Model { best, window }
  for step in steps {
    for change in step.changes(model) { expect_both(both.apply(change), model.apply(change)) }
    for at, player in players {
      questions: List<Question> = [
        :rank(player),
        :rivals(player, size),
        :page(at + 1, Paging { size }),
        :page(at + 1, Paging { size, whole_ties: true }),
        :results(player),
      ]
      for question in questions { expect_both(both.ask(question), model.ask(question)) }
    }
  }
}

test "both leaderboards expire a result on time, even on the last day that there is" {
  (last, window) = (Int.max_value(), each(1, 30, 1_000_000_000))
  var both = Shadow.new(Rules { best: 2, window })
  expect_both(both.apply(:start_day(last - window)), :accepted)
  expect_both(both.apply(:submit(Submission { id: "a", player: "ann", score: 9 })), :accepted)
  expect_both(both.apply(:start_day(last - 1)), :accepted)
  expect_both(both.ask(:rank("ann")), :rank(1))

  expect_both(both.apply(:start_day(last)), :accepted)
  expect_both(both.apply(:submit(Submission { id: "b", player: "bo", score: 0 })), :accepted)
  expect_both(both.ask(:rank("ann")), :unranked)
  expect_both(both.ask(:rank("bo")), :rank(1))
}

test "a ban can end on the last day that there is, or outlast it" {
  (last, days) = (Int.max_value(), each(1, 30, 999_999_999))
  var both = Shadow.new(Rules { best: 2, window: 1_000_000_000 })
  changes: List<Change> = [
    :start_day(last - days),
    :submit(Submission { id: "a", player: "ann", score: 1 }),
    :submit(Submission { id: "b", player: "bo", score: 9 }),
    :ban("ann", days),
    :ban("bo", days + 1),
    :start_day(last - 1),
  ]

  for change in changes { expect_both(both.apply(change), :accepted) }
  expect_both(both.ask(:rank("ann")), :banned)

  expect_both(both.apply(:start_day(last)), :accepted)
  expect_both(both.ask(:rank("ann")), :rank(1))
  expect_both(both.ask(:rank("bo")), :banned)
  expect_both(both.apply(:unban("bo")), :accepted)
  expect_both(both.ask(:rank("bo")), :rank(1))
}

test "on both sides, pages of whole ties show everyone once and split no tie" (
  size: Few,
  totals: List<Points>,
) {
  var both = Shadow.new(Rules { best: 1, window: 1 })
  for at, score in totals {
    expect_both(both.apply(:submit(Submission { id: "{at}", player: "p{at}", score })), :accepted)
  }

  var shown = List<Row>()
  for number in 1..=totals.size + 1 {
    answers = both.ask(:page(number, Paging { size, whole_ties: true }))
    expect answers.go == answers.tree
    :rows(rows) = answers.tree else panic("a page is a list of rows")
    expect rows.size >= min(size, totals.size - shown.size)
    expect rows.all(row => shown.all(earlier => earlier.entry.total > row.entry.total))
    shown.extend(rows)
  }

  expect_both(both.ask(:page(1, Paging { size: 1_000_000_000 })), :rows(shown))
}
