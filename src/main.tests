// These tests run the real main on a simulated machine, with the real Go code.
import sim
import server/scenarios { CommandResult, remove_file, run_command, write_file }
import ./legacy { Legacy }

with scenarios

const opening = """
  submit a1 ann 90
  day 3
  submit a2 ann 30
  submit a3 ann 70
  submit c1 cy 130
  submit b1 bo 130

  """

const short_season = opening + "rank ann\n"

// Three of the five players tie, behind Ann and ahead of Ed.
const tied_opening = """
  submit d1 di 70
  submit a1 ann 90
  submit c1 cy 70
  submit e1 ed 50
  submit b1 bo 70

  """

// Each run has a new machine, whose disk has just these files.
fn run_tool(arguments: Str, input: Str = "", files: [(Str, [u8])] = []) -> CommandResult {
  var ran = CommandResult {}
  scenarios.run(main, autostart: false, files: files, () => { ran = run_command(arguments, input) })
  ran
}

test "questions are answered as the season goes on" {
  input = opening + """
    page 1
    # Ann's 30 takes the place of her 70.
    disqualify a3
    disqualify a3
    rank ann
    rivals cy
    day 7
    page 2
    page 3
    rank di
    """

  stdout = """
    page 1:
        1  ann  160
        2  bo   130
    disqualify a3: refused, as that result is already struck out
    rank ann: 3
    rivals cy:
        1  bo   130
        3  ann  120
    page 2:
        3  ann  30
    page 3: nobody
    rank di: unranked
    15 answers compared, 0 differences

    """

  expect run_tool("--best 2 --window 7 --page-size 2 --rivals 1", input) == CommandResult { stdout }
}

test "the season can be in a file, or be empty" {
  expect run_tool("season", files: [("season", short_season)])
    == CommandResult { stdout: "rank ann: 1\n7 answers compared, 0 differences\n" }
  expect run_tool("-", "") == CommandResult { stdout: "0 answers compared, 0 differences\n" }
}

test "input or options that can't be used end the run with 2" {
  expect run_tool("", "rank ann\n\npage 0\nrank bo\n") == CommandResult {
    exit_code: 2,
    stdout: "rank ann: unranked\n",
    stderr: "rank-shadow: line 3: a page is a whole number from 1 to 1,000,000,000\n",
  }

  expect run_tool("x")
    == CommandResult { exit_code: 2, stderr: "rank-shadow: \"x\": no such file or folder\n" }
  expect run_tool("--best 0 season", files: [("season", short_season)]).exit_code == 2
}

test "a season whose lines end in a bare CR isn't skipped as one comment" {
  expect run_tool("", "# Spring\rsubmit a1 ann 90\raudit\r") == CommandResult {
    exit_code: 2,
    stderr: "rank-shadow: line 1: a line has to end with LF or CR LF\n",
  }
}

test "one difference ends the run with 1, even if the later answers agree" {
  Legacy.rank.answer_next(:found(1))
  expect run_tool("", "rank ann\nrank ann\n") == CommandResult {
    exit_code: 1,
    stdout: "DIFFERENCE at line 1, rank ann\n  tree: unranked\n  Go: 1\nrank ann: unranked\n2 answers compared, 1 difference\n",
  }
}

test "a difference is still printed if a later line ends the run with 2" {
  Legacy.rank.answer_next(:found(1))
  expect run_tool("", "# These two lines count.\n\nrank ann\nday -1\n") == CommandResult {
    exit_code: 2,
    stdout: "DIFFERENCE at line 3, rank ann\n  tree: unranked\n  Go: 1\n",
    stderr: "rank-shadow: line 4: a day is a whole number from 0 to 9,223,372,036,854,775,807\n",
  }
}

test "each refusal is printed with its change and its reason" {
  input = opening + "submit a1 di 5\nday 2\ndisqualify d1\ndisqualify a1\ndisqualify a1\n"
  stdout = """
    submit a1 di 5: refused, as that id is already in use
    day 2: refused, as that day has passed
    disqualify d1: refused, as there's no such result
    disqualify a1: refused, as that result is already struck out
    11 answers compared, 0 differences

    """

  expect run_tool("", input) == CommandResult { stdout }
}

test "by default a total is the best 3 results of 30 days" {
  input = opening + "submit a4 ann 1\nday 29\npage 1\nday 30\npage 1\n"
  stdout = """
    page 1:
        1  ann  190
        2  bo   130
        2  cy   130
    page 1:
        1  bo   130
        1  cy   130
        3  ann  101
    11 answers compared, 0 differences

    """

  expect run_tool("", input) == CommandResult { stdout }
}

test "by default a page has 10 players, and there are 2 rivals on each side" {
  submissions = "abcdefghijk".char_list().map(name => "submit {name} {name} 5\n").join("")
  stdout = """
    page 2:
        1  k  5
    rivals f:
        1  d  5
        1  e  5
        1  g  5
        1  h  5
    13 answers compared, 0 differences

    """

  expect run_tool("", submissions + "page 2\nrivals f\n") == CommandResult { stdout }
}

test "only a strike can be undone, and the result can be struck out again" {
  input = opening + """
    reinstate a1
    reinstate zz
    disqualify a1
    reinstate a1
    rank ann
    disqualify a1
    rank ann
    """

  stdout = """
    reinstate a1: refused, as that result isn't struck out
    reinstate zz: refused, as there's no such result
    rank ann: 1
    rank ann: 3
    13 answers compared, 0 differences

    """

  expect run_tool("", input) == CommandResult { stdout }
}

test "a ban, an unban or a banned player's submission is refused for the first reason" {
  input = """
    ban cy
    unban cy
    submit c1 cy 50
    unban cy
    ban cy
    ban cy 3
    submit c1 cy 60
    submit c2 cy 70
    unban cy
    submit c2 cy 5
    page 1
    """

  stdout = """
    ban cy: refused, as there's no such player
    unban cy: refused, as there's no such player
    unban cy: refused, as that player isn't banned
    ban cy 3: refused, as that player is already banned
    submit c1 cy 60: refused, as that id is already in use
    submit c2 cy 70: refused, as that player is banned
    page 1:
        1  cy  55
    11 answers compared, 0 differences

    """

  expect run_tool("", input) == CommandResult { stdout }
}

test "a ban ends by itself, and a lifted one has no bearing on the next" {
  input = """
    submit c1 cy 50
    day 2
    ban cy 3
    day 4
    rank cy
    day 5
    rank cy
    ban cy 2
    unban cy
    ban cy 10
    day 8
    rank cy
    day 20
    rank cy
    unban cy
    """

  stdout = """
    rank cy: banned
    rank cy: 1
    rank cy: banned
    rank cy: 1
    unban cy: refused, as that player isn't banned
    15 answers compared, 0 differences

    """

  expect run_tool("", input) == CommandResult { stdout }
}

test "a ban of 0 days is a bad line" {
  expect run_tool("", "submit c1 cy 50\nrank cy\nban cy 0\nrank cy\n") == CommandResult {
    exit_code: 2,
    stdout: "rank cy: 1\n",
    stderr: "rank-shadow: line 3: a ban's days are a whole number from 1 to 1,000,000,000\n",
  }
}

test "results are listed by score, day and id, with why each counts or doesn't" {
  input = """
    submit a1 ann 100
    day 3
    submit a2 ann 90
    day 12
    submit a10 ann 90
    disqualify a1
    results ann
    submit a9 ann 90
    day 33
    results ann
    results zed
    """

  stdout = """
    results ann:
        a1   100  day 0   struck out
        a10   90  day 12  counted
        a2    90  day 3   spare
    results ann:
        a1   100  day 0   struck out
        a10   90  day 12  counted
        a9    90  day 12  spare
        a2    90  day 3   expired
    results zed: none
    11 answers compared, 0 differences

    """

  expect run_tool("--best 1", input) == CommandResult { stdout }
}

test "a reinstated result keeps its day, and one that's too old stays expired" {
  input = """
    submit a1 ann 90
    day 2
    submit a2 ann 40
    submit b1 bo 60
    reinstate a1
    reinstate zz
    disqualify a1
    rank ann
    day 6
    reinstate a1
    rank ann
    day 7
    rank ann
    disqualify a1
    reinstate a1
    results ann
    """

  stdout = """
    reinstate a1: refused, as that result isn't struck out
    reinstate zz: refused, as there's no such result
    rank ann: 2
    rank ann: 1
    rank ann: 2
    results ann:
        a1  90  day 0  expired
        a2  40  day 2  counted
    16 answers compared, 0 differences

    """

  expect run_tool("--best 1 --window 7", input) == CommandResult { stdout }
}

test "the message for an unknown command names them all" {
  expect run_tool("", "appeal a1\n") == CommandResult {
    exit_code: 2,
    stderr: "rank-shadow: line 1: expected submit ID PLAYER SCORE, day DAY, disqualify ID, reinstate ID, ban PLAYER [DAYS], unban PLAYER, rank PLAYER, page NUMBER, rivals PLAYER, results PLAYER or audit\n",
  }
}

test "ranks, pages and rivals close up around a banned player" {
  input = """
    submit a1 ann 90
    submit b1 bo 70
    submit c1 cy 80
    submit d1 di 70
    ban cy
    page 1
    page 2
    rivals ann
    rank cy
    rivals cy
    audit
    unban cy
    rank di
    """

  stdout = """
    page 1:
        1  ann  90
        2  bo   70
    page 2:
        2  di  70
    rivals ann:
        2  bo  70
    rank cy: banned
    rivals cy: banned
    audit: 13 answers compared, 0 differences
    rank di: 3
    25 answers compared, 0 differences

    """

  expect run_tool("--page-size 2 --rivals 1", input) == CommandResult { stdout }
}

test "a banned player's results go on ageing, and can be struck out and reinstated" {
  input = """
    submit c1 cy 99
    day 3
    submit c2 cy 80
    submit c3 cy 70
    submit c4 cy 60
    disqualify c3
    ban cy 4
    disqualify c2
    reinstate c3
    day 5
    results cy
    page 1
    day 7
    page 1
    day 8
    ban cy
    rank cy
    audit
    unban cy
    rank cy
    """

  stdout = """
    results cy:
        c1  99  day 0  expired
        c2  80  day 3  struck out
        c3  70  day 3  withheld
        c4  60  day 3  withheld
    page 1: nobody
    page 1:
        1  cy  130
    rank cy: banned
    audit: 2 answers compared, 0 differences
    rank cy: unranked
    21 answers compared, 0 differences

    """

  expect run_tool("--best 2 --window 5", input) == CommandResult { stdout }
}

test "with --whole-ties, a page runs on to the end of a tie" {
  input = tied_opening + "page 1\n"
  stdout = """
    page 1:
        1  ann  90
        2  bo   70
        2  cy   70
        2  di   70
    6 answers compared, 0 differences

    """

  expect run_tool("--page-size 2 --whole-ties", input) == CommandResult { stdout }
}

test "without --whole-ties, a page can end in the middle of a tie" {
  input = tied_opening + """
    page 1
    page 2
    page 3
    """

  stdout = """
    page 1:
        1  ann  90
        2  bo   70
    page 2:
        2  cy  70
        2  di  70
    page 3:
        5  ed  50
    8 answers compared, 0 differences

    """

  expect run_tool("--page-size 2", input) == CommandResult { stdout }
}

test "the page after one that ran on shows nobody again" {
  input = tied_opening + """
    page 1
    page 2
    page 3
    audit
    """

  stdout = """
    page 1:
        1  ann  90
        2  bo   70
        2  cy   70
        2  di   70
    page 2:
        5  ed  50
    page 3: nobody
    audit: 18 answers compared, 0 differences
    26 answers compared, 0 differences

    """

  expect run_tool("--page-size 2 --whole-ties", input) == CommandResult { stdout }
}

test "a tie that ends within a page, or at its end, adds nothing" {
  input = """
    submit a1 ann 90
    submit b1 bo 70
    submit c1 cy 70
    submit d1 di 60
    submit e1 ed 60
    submit f1 flo 40
    submit g1 gus 10
    page 1
    page 2
    page 3
    page 4
    audit
    """

  stdout = """
    page 1:
        1  ann  90
        2  bo   70
        2  cy   70
    page 2:
        4  di   60
        4  ed   60
        6  flo  40
    page 3:
        7  gus  10
    page 4: nobody
    audit: 25 answers compared, 0 differences
    36 answers compared, 0 differences

    """

  expect run_tool("--page-size 3 --whole-ties", input) == CommandResult { stdout }
}

test "the rows that a tie adds are padded with the rest" {
  input = """
    submit a1 ann 100
    submit b1 bo 90
    submit c1 cy 80
    submit d1 di 5
    submit e1 evangeline 5
    submit f1 flo 4
    page 1
    page 2
    """

  stdout = """
    page 1:
        1  ann  100
        2  bo    90
    page 2:
        3  cy          80
        4  di           5
        4  evangeline   5
    8 answers compared, 0 differences

    """

  expect run_tool("--page-size 2 --whole-ties", input) == CommandResult { stdout }
}

test "only players who are in the standings now can tie" {
  input = """
    submit d1 di 70
    day 2
    submit a1 ann 90
    submit b1 bo 70
    submit c1 cy 40
    submit c2 cy 30
    submit c3 cy 20
    submit e1 ed 70
    ban ed 3
    page 1
    disqualify c2
    page 1
    day 5
    page 1
    """

  stdout = """
    page 1:
        1  ann  90
        2  bo   70
        2  cy   70
        2  di   70
    page 1:
        1  ann  90
        2  bo   70
        2  di   70
    page 1:
        1  ann  90
        2  bo   70
        2  ed   70
    14 answers compared, 0 differences

    """

  expect run_tool("--best 2 --window 5 --page-size 2 --whole-ties", input)
    == CommandResult { stdout }
}

test "--whole-ties changes nothing about rank, rivals or results" {
  input = tied_opening + """
    rank di
    rank ed
    rivals ann
    rivals ed
    results cy
    """

  stdout = """
    rank di: 2
    rank ed: 5
    rivals ann:
        2  bo  70
    rivals ed:
        2  di  70
    results cy:
        c1  70  day 0  counted
    10 answers compared, 0 differences

    """

  expect run_tool("--page-size 2 --rivals 1 --whole-ties", input) == CommandResult { stdout }
}

test "a tie at 0 is a tie like any other" {
  input = """
    page 1
    submit c1 cy 0
    submit b1 bo 0
    submit Z1 Zed 0
    submit a1 ann 0
    page 1
    """

  stdout = """
    page 1: nobody
    page 1:
        1  Zed  0
        1  ann  0
        1  bo   0
        1  cy   0
    6 answers compared, 0 differences

    """

  expect run_tool("--page-size 1 --whole-ties", input) == CommandResult { stdout }
}

test "--help describes --whole-ties, which takes no value" {
  expect run_tool("--help").stdout
    .contains("--whole-ties   let each page run on to the end of a tie\n")

  files: List<(Str, [u8])> = [("season", short_season)]
  expect run_tool("--whole-ties season", files: files) == run_tool("season", files: files)
  expect run_tool("--whole-ties=2 season", files: files).exit_code == 2
}

test "an id that begins with a byte-order mark is listed with it" {
  input = """
    submit \u{feff}r1 ann 900
    submit r1 bo 70
    results ann
    disqualify \u{feff}r1
    results ann
    results bo
    page 1
    """

  stdout = """
    results ann:
        \u{feff}r1  900  day 0  counted
    results ann:
        \u{feff}r1  900  day 0  struck out
    results bo:
        r1  70  day 0  counted
    page 1:
        1  bo  70
    7 answers compared, 0 differences

    """

  expect run_tool("", input) == CommandResult { stdout }
}

test "a direction mark is part of a name, and takes no width" {
  input = """
    submit d1 דן\u{200f} 80
    submit a1 ann 90
    submit b1 \u{200e}bo 7
    page 1
    rank דן\u{200f}
    rank דן
    rivals ann
    ban דן\u{200f}
    submit d2 דן\u{200f} 99
    audit
    """

  stdout = """
    page 1:
        1  ann  90
        2  דן\u{200f}   80
        3  \u{200e}bo    7
    rank דן\u{200f}: 2
    rank דן: unranked
    rivals ann:
        2  דן\u{200f}  80
        3  \u{200e}bo   7
    submit d2 דן\u{200f} 99: refused, as that player is banned
    audit: 9 answers compared, 0 differences
    18 answers compared, 0 differences

    """

  expect run_tool("", input) == CommandResult { stdout }
}

test "ids that differ only by a direction mark are different ids" {
  input = """
    submit \u{61c}r1 ann 50
    submit r1 ann 40
    submit r\u{200e}1 ann 30
    disqualify r\u{200e}1
    results ann
    """

  stdout = """
    results ann:
        \u{61c}r1  50  day 0  counted
        r1  40  day 0  counted
        r\u{200e}1  30  day 0  struck out
    5 answers compared, 0 differences

    """

  expect run_tool("", input) == CommandResult { stdout }
}

test "a direction override still ends the run with 2" {
  input = "submit a1 ann\u{200e} 90\nrank ann\u{200e}\nsubmit b1 bo\u{202e} 70\npage 1\n"
  expect run_tool("", input) == CommandResult {
    exit_code: 2,
    stdout: "rank ann\u{200e}: 1\n",
    stderr: "rank-shadow: line 3: a word has a control character in it\n",
  }
}

test "a name that's over 64 columns wide pads nobody else's row" {
  wide = "y".repeat(65)
  input = """
    submit a1 ann 100
    submit b1 bo 0
    submit y1 {wide} 0
    submit z1 zed 0
    page 1
    rivals zed
    """

  stdout = """
    page 1:
        1  ann  100
        2  bo     0
        2  {wide}    0
        2  zed    0
    rivals zed:
        2  bo  0
        2  {wide}  0
    6 answers compared, 0 differences

    """

  expect run_tool("--page-size 2 --whole-ties", input) == CommandResult { stdout }
}

test "an id of 64 columns sets its column's width, and one of 65 doesn't" {
  (widest, wide) = ("x".repeat(64), "y".repeat(65))
  input = """
    submit r1 ann 900
    submit {wide} ann 80
    results ann
    submit {widest} ann 7
    results ann
    """

  stdout = """
    results ann:
        r1  900  day 0  counted
        {wide}   80  day 0  counted
    results ann:
        r1{" ".repeat(62)}  900  day 0  counted
        {wide}   80  day 0  counted
        {widest}    7  day 0  counted
    5 answers compared, 0 differences

    """

  expect run_tool("", input) == CommandResult { stdout }
}

const changed_warning = "rank-shadow: warning: the file changed during the run, so these answers may not be for the file as it is now\n"

// It takes several reads, so a change can come between those of its first and last lines.
fn long_season(player: Str) -> Text {
  "submit r1 {player} 5\n" + "# filler\n".repeat(2000) + "rank {player}\n"
}

test "whenever its file changes, a run warns or does as it would on the new file" {
  changed: Text? = each(long_season("p1") + "rank p2\n", long_season("k1"), "rank p1\n", "", none)
  operation = each(1..=12)
  scenarios.run(main, autostart: false, files: [("season", long_season("p1"))], () => {
    (ran, change) = sim.pause_at_file_operation(
      operation,
      1m,
      () => run_command("season"),
      _ => if changed is some(text) { write_file("season", text) } else { remove_file("season") },
    )

    if operation == 12 { expect change is none }  // So no operation was left out.
    if change is none { expect ran.exit_code == 0 and ran.stderr == "" }

    if ran.exit_code == 2 and ran != run_command("season") {
      // The file ended early. On the fake disk, so does one that's removed while it's open.
      expect (changed else "").size < long_season("p1").size
      expect ran.stderr == changed_warning + "rank-shadow: \"season\": it's busy\n"
    } else {
      expect ran == run_command("season") or (ran.exit_code, ran.stderr) == (0, changed_warning)
    }
  })
}

test "a warning leaves a difference's 1, and a bad line ends the run without one" {
  (last_line, exit_code, stderr) = each(
    ("", 1, changed_warning),
    ("page 0", 2, "rank-shadow: line 2003: a page is a whole number from 1 to 1,000,000,000\n"),
  )

  season = long_season("p1") + last_line
  scenarios.run(main, autostart: false, files: [("season", season)], () => {
    Legacy.rank.answer_next(:unranked)
    (ran, _) = sim.pause_at_file_operation(
      5,  // one of its reads
      1m,
      () => run_command("season"),
      _ => write_file("season", season + "\n"),
    )

    expect ran.stdout.starts_with("DIFFERENCE at line 2002, rank p1\n")
    expect ran.exit_code == exit_code and ran.stderr == stderr
  })
}

test "a name that only looks like a banned player's is another player's" {
  season = "submit a1 ann 900\nban ann\nsubmit a2 ann\u{200b} 950\nrank ann\nrank ann\u{200b}"
  stdout = "rank ann: banned\nrank ann\u{200b}: 1\n5 answers compared, 0 differences\n"
  expect run_tool("season.txt", files: [("season.txt", season)]) == CommandResult { stdout }
}
