// What a difference does to a run. A wrong answer is planted in place of Go's.
import server/scenarios { CommandResult }
import ../legacy { Legacy }
import ../main { run_tool }

with scenarios

test "one difference ends the run with 1, even if the later answers agree" {
  Legacy.rank.answer_next(:found(1))
  expect run_tool("", "rank ann\nrank ann\n") == CommandResult {
    exit_code: 1,
    stdout: "DIFFERENCE at line 1, rank ann\n  tree: unranked\n  Go: 1\nrank ann: unranked\n2 answers compared, 1 difference\n",
  }
}

test "a difference is still printed if a later line ends the run with 2" {
  Legacy.rank.answer_next(:found(1))
  expect run_tool("", "# These two lines count.\n\nrank ann\nday -1\n") == CommandResult {
    exit_code: 2,
    stdout: "DIFFERENCE at line 3, rank ann\n  tree: unranked\n  Go: 1\n",
    stderr: "rank-shadow: line 4: a day is a whole number from 0 to 9,223,372,036,854,775,807\n",
  }
}
