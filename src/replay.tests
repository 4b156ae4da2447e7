// The two leaderboards agree, so these tests plant a wrong answer in place of one of Go's.
import system { FakeStdout }
import ./legacy { Legacy }
import ./listing { Listed }
import ./season { Refusal }
import ./standings { row }
import ./store { Submission }

with Stdout, Console = FakeStdout.new()

fn new_replay(paging: Paging, rivals_each_side: Count = 1) -> Replay {
  Replay.new(Rules { best: 2, window: 7 }, View { paging, rivals_each_side })
}

// Bo and Cy tie behind Ann.
fn opening(whole_ties: Bool = false) -> Replay {
  var playing = new_replay(Paging { size: 2, whole_ties })
  scores: List<(Text, Int)> = [("ann", 90), ("bo", 50), ("cy", 50)]
  for at, (player, score) in scores {
    playing.run(at + 1, :change(:submit(Submission { id: "r{at}", player, score })))
  }

  playing
}

test "a differing rank is reported, and the season goes on" {
  var playing = opening()
  Legacy.rank.answer_next(:found(3))
  playing.run(4, :rank("cy"))
  playing.run(5, :rank("cy"))
  expect Stdout.out == "DIFFERENCE at line 4, rank cy\n  tree: 2\n  Go: 3\nrank cy: 2\n"
  expect playing.compared == 5 and playing.differences == 1
}

test "a page that breaks a tie differently is reported" {
  var playing = opening()
  Legacy.page.answer_next([row(1, "ann", 90), row(2, "cy", 50)])
  playing.run(4, :page(1))
  expect Stdout.out == """
    DIFFERENCE at line 4, page 1
      tree:
        1  ann  90
        2  bo   50
      Go:
        1  ann  90
        2  cy   50

    """
}

test "rivals that differ in any way are reported" {
  var playing = opening()
  Legacy.rivals.answer_next(
    each(
      :unranked,
      :banned,
      :found([]),
      :found([row(3, "bo", 50)]),
      :found([row(2, "Bo", 50)]),
      :found([row(2, "bo", 51)]),
      :found([row(2, "bo", 50), row(2, "bo", 50)]),
    )
  )

  playing.run(4, :rivals("ann"))
  expect Stdout.out.starts_with("DIFFERENCE at line 4, rivals ann\n  tree:\n    2  bo  50\n  Go:")
  expect playing.differences == 1
}

test "a change that only one side makes is reported, and so is what follows from it" {
  var playing = opening()
  Legacy.apply.answer_next(:no_such_result)
  playing.run(4, :change(:disqualify("r0")))
  playing.run(5, :rank("ann"))
  expect Stdout.out == """
    DIFFERENCE at line 4, disqualify r0
      tree: accepted
      Go: refused, as there's no such result
    DIFFERENCE at line 5, rank ann
      tree: unranked
      Go: 1

    """
}

test "a result that's marked differently is reported" {
  var playing = opening()
  Legacy.results.answer_next([Listed { id: "r0", score: 90, day: 0, status: :spare }])
  playing.run(4, :results("ann"))
  expect Stdout.out == """
    DIFFERENCE at line 4, results ann
      tree:
        r0  90  day 0  counted
      Go:
        r0  90  day 0  spare

    """
}

test "a ban that Go loses is reported" {
  var playing = opening()
  Legacy.apply.answer_next(none)
  playing.run(4, :change(:ban("ann", 3)))
  playing.run(5, :rank("ann"))
  expect Stdout.out == "DIFFERENCE at line 5, rank ann\n  tree: banned\n  Go: 1\n"
}

test "an audit asks Go for every page, rank, list of rivals and list of results" {
  var playing = opening()
  playing.run(4, :audit)
  expect Legacy.page.calls.map(call => call.args.number) == [1, 2, 3]
  expect Legacy.rank.calls.map(call => call.args.player) == ["ann", "bo", "cy"]
  expect Legacy.rivals.calls.map(call => call.args.player) == ["ann", "bo", "cy"]
  expect Legacy.results.calls.map(call => call.args.player) == ["ann", "bo", "cy"]
  expect Stdout.out == "audit: 12 answers compared, 0 differences\n"
}

test "an audit compares the results of players who aren't ranked" {
  var playing = opening()
  playing.run(4, :change(:ban("ann", none)))
  playing.run(5, :change(:disqualify("r1")))
  Legacy.results.answer_next([])
  playing.run(6, :audit)
  expect Legacy.results.calls.map(call => call.args.player) == ["ann", "bo", "cy"]
  expect Stdout.out == """
    DIFFERENCE at line 6, results ann
      tree:
        r0  90  day 0  withheld
      Go: none
    audit: 7 answers compared, 1 difference

    """
}

test "an audit reads one page past the end, however full the last is or far the pages run on" {
  (players, tied) = (each(0..=7), each(1, 2, 3, 7))
  paging = Paging { size: each(1..=4), whole_ties: each(false, true) }
  var playing = new_replay(paging, rivals_each_side: each(1, 5))
  names = List.filled_by(players, at => "p{at}")
  for at, name in names {
    score = 6 / tied - at / tied  // They tie in groups of `tied`, and the seventh has 0.
    playing.run(1, :change(:submit(Submission { id: name, player: name, score })))
  }

  playing.run(2, :audit)
  pages = Legacy.page.calls.map(call => call.result else [])
  expect pages.flat_map(rows => rows.map(shown => shown.entry.player)) == names
  expect pages.find_where(rows => rows.is_empty()) == pages.size - 1
  expect Legacy.page.calls.all(call => call.args.paging == paging) and playing.differences == 0
  expect Legacy.rank.calls.map(call => call.args.player) == names
  expect Legacy.rivals.calls.map(call => call.args.player) == names
}

test "an audit reports a page that Go ends in the middle of a tie" {
  var playing = opening(whole_ties: true)
  Legacy.page.answer_next([row(1, "ann", 90), row(2, "bo", 50)])
  playing.run(4, :audit)
  expect Stdout.out == """
    DIFFERENCE at line 4, page 1
      tree:
        1  ann  90
        2  bo   50
        2  cy   50
      Go:
        1  ann  90
        2  bo   50
    audit: 11 answers compared, 1 difference

    """
}

test "an audit finds a player that only Go has" {
  var playing = new_replay(Paging { size: 2 })
  Legacy.page.answer_next([row(1, "di", 5)])
  playing.run(1, :audit)
  expect Stdout.out == """
    DIFFERENCE at line 1, page 1
      tree: nobody
      Go:
        1  di  5
    audit: 1 answer compared, 1 difference

    """
}

test "an audit goes on past a difference, and counts only its own" {
  var playing = opening()
  Legacy.rank.answer_next(:found(3))
  playing.run(4, :rank("cy"))

  Legacy.rank.answer_next(:unranked)
  Legacy.rivals.answer_next(:found([]))
  playing.run(5, :audit)
  expect Stdout.out == """
    DIFFERENCE at line 4, rank cy
      tree: 2
      Go: 3
    DIFFERENCE at line 5, rank ann
      tree: 1
      Go: unranked
    DIFFERENCE at line 5, rivals ann
      tree:
        2  bo  50
      Go: nobody
    audit: 12 answers compared, 2 differences

    """

  expect playing.compared == 16 and playing.differences == 3
}

// Code that tidies text tends to drop, trim, escape, join or replace these.
const awkward: List<Text> = [
  "\u{feff}",
  "\u{200b}",
  "\u{200d}",
  "\u{200e}",
  "\u{200f}",
  "\u{61c}",
  "\u{ad}",
  "\u{a0}",
  "\u{3000}",
  "e\u{301}",
  "\u{fe0f}",
  "\u{fffd}",
  "İ",
  "ﬁ",
  "李",
  "😀",
  "דן",
  "\"",
  "\\",
  "#",
  "%",
  "x".repeat(70),
]

type Awkward = Int where 0 <= it < awkward.size
type Spelling = List<Awkward> where 1 <= it.size <= 4

fn spell(spelling: Spelling) -> Text { spelling.map(at => awkward[at]).join("") }

// Spacing aside, the line prints exactly this.
fn Replay.expect_prints(edit self, line: Str, expected: Str) {
  start = Stdout.out.size
  @run(1, commands.parse(line) else panic("each line is a command"))
  expect Stdout.out[start..].words().list() == expected.bytes.words().list()
}

test "every answer shows a name or an id exactly as it was submitted" (
  of_name: Spelling,
  of_id: Spelling,
) {
  (name, id) = (spell(of_name), spell(of_id))
  var playing = opening()
  playing.expect_prints("submit {id} {name} 99", "")
  playing.expect_prints("rank {name}", "rank {name}: 1")
  playing.expect_prints("page 1", "page 1: 1 {name} 99 2 ann 90")
  playing.expect_prints("rivals ann", "rivals ann: 1 {name} 99 3 bo 50")
  playing.expect_prints("rivals {name}", "rivals {name}: 2 ann 90")
  playing.expect_prints("results {name}", "results {name}: {id} 99 day 0 counted")

  refused: List<(Text, Refusal)> = [
    ("submit {id} {name} 5", :id_in_use),
    ("reinstate {id}", :not_struck_out),
    ("disqualify {id}?{id}", :no_such_result),
    ("ban {name}?{name}", :no_such_player),
    ("ban {name}?{name} 3", :no_such_player),
    ("unban {name}", :not_banned),
  ]
  for (line, refusal) in refused {
    playing.expect_prints(line, "{line}: refused, as {refusal.reason}")
  }

  Legacy.results.answer_next([Listed { id, score: 99, day: 0, status: :spare }])
  playing.expect_prints(
    "results {name}",
    "DIFFERENCE at line 1, results {name} tree: {id} 99 day 0 counted Go: {id} 99 day 0 spare",
  )
}
