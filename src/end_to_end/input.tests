// The options and their defaults, where the season comes from, and the lines that stop it.
import server/scenarios { CommandResult }
import ../main { opening, run_tool }

with scenarios

const short_season = opening + "rank ann\n"

test "by default a total is the best 3 results of 30 days" {
  input = opening + "submit a4 ann 1\nday 29\npage 1\nday 30\npage 1\n"
  stdout = """
    page 1:
        1  ann  190
        2  bo   130
        2  cy   130
    page 1:
        1  bo   130
        1  cy   130
        3  ann  101
    11 answers compared, 0 differences

    """

  expect run_tool("", input) == CommandResult { stdout }
}

test "by default a page has 10 players, and there are 2 rivals on each side" {
  submissions = "abcdefghijk".char_list().map(name => "submit {name} {name} 5\n").join("")
  stdout = """
    page 2:
        1  k  5
    rivals f:
        1  d  5
        1  e  5
        1  g  5
        1  h  5
    13 answers compared, 0 differences

    """

  expect run_tool("", submissions + "page 2\nrivals f\n") == CommandResult { stdout }
}

test "by default the eleventh player is on page 2, and ranks are padded to the widest" {
  input = """
    submit a1 a 110
    submit b1 b 100
    submit c1 c 90
    submit d1 d 80
    submit e1 e 70
    submit f1 f 60
    submit g1 g 50
    submit h1 h 40
    submit i1 i 30
    submit j1 j 20
    submit k1 k 10
    page 2
    rivals i
    """

  stdout = """
    page 2:
        11  k  10
    rivals i:
         7  g  50
         8  h  40
        10  j  20
        11  k  10
    13 answers compared, 0 differences

    """

  expect run_tool("", input) == CommandResult { stdout }
}

test "--help describes --whole-ties, which takes no value" {
  expect run_tool("--help").stdout
    .contains("--whole-ties   let each page run on to the end of a tie\n")

  files: List<(Str, [u8])> = [("season", short_season)]
  expect run_tool("--whole-ties season", files: files) == run_tool("season", files: files)
  expect run_tool("--whole-ties=2 season", files: files).exit_code == 2
}

test "input or options that can't be used end the run with 2" {
  expect run_tool("", "rank ann\n\npage 0\nrank bo\n") == CommandResult {
    exit_code: 2,
    stdout: "rank ann: unranked\n",
    stderr: "rank-shadow: line 3: a page is a whole number from 1 to 1,000,000,000\n",
  }

  expect run_tool("x")
    == CommandResult { exit_code: 2, stderr: "rank-shadow: \"x\": no such file or folder\n" }
  expect run_tool("--best 0 season", files: [("season", short_season)]).exit_code == 2
}

test "the season can be in a file, or be empty" {
  expect run_tool("season", files: [("season", short_season)])
    == CommandResult { stdout: "rank ann: 1\n7 answers compared, 0 differences\n" }
  expect run_tool("-", "") == CommandResult { stdout: "0 answers compared, 0 differences\n" }
}

test "a file that's missing ends the run with 2, and standard input isn't played instead" {
  expect run_tool("missing.txt", "rank ann\n") == CommandResult {
    exit_code: 2,
    stderr: "rank-shadow: \"missing.txt\": no such file or folder\n",
  }
}

test "a season can have CR LF, tabs, spare spaces and comments" {
  input = "# Spring\r\n\r\nsubmit a1 ann 5\r\n\tsubmit  l1\t李明 7 \r\nsubmit e1 e\u{301}d 6\r\n"
    + "  # the table\r\npage 1\r\n"
  stdout = """
    page 1:
        1  李明  7
        2  e\u{301}d    6
        3  ann   5
    4 answers compared, 0 differences

    """

  expect run_tool("-", input) == CommandResult { stdout }
}

test "a score that's too high ends the run with 2, after the answers before it" {
  input = "# Spring\n\nsubmit a1 ann 5\nrank ann\nsubmit a2 ann 1000000001\nrank ann\n"
  expect run_tool("", input) == CommandResult {
    exit_code: 2,
    stdout: "rank ann: 1\n",
    stderr: "rank-shadow: line 5: a score is a whole number from 0 to 1,000,000,000\n",
  }
}

test "a season whose lines end in a bare CR isn't skipped as one comment" {
  expect run_tool("", "# Spring\rsubmit a1 ann 90\raudit\r") == CommandResult {
    exit_code: 2,
    stderr: "rank-shadow: line 1: a line has to end with LF or CR LF\n",
  }

  expect run_tool("", "rank ann\n# Spring\rsubmit a1 ann 90\raudit\r") == CommandResult {
    exit_code: 2,
    stdout: "rank ann: unranked\n",
    stderr: "rank-shadow: line 2: a line has to end with LF or CR LF\n",
  }
}

test "the message for an unknown command names them all" {
  expect run_tool("", "appeal a1\n") == CommandResult {
    exit_code: 2,
    stderr: "rank-shadow: line 1: expected submit ID PLAYER SCORE, day DAY, disqualify ID, reinstate ID, ban PLAYER [DAYS], unban PLAYER, rank PLAYER, page NUMBER, rivals PLAYER, results PLAYER or audit\n",
  }
}
