// Bans, and what they do to the standings.
import server/scenarios { CommandResult }
import ../main { run_tool }

with scenarios

test "ranks, pages and rivals close up around a banned player" {
  input = """
    submit a1 ann 90
    submit b1 bo 70
    submit c1 cy 80
    submit d1 di 70
    ban cy
    page 1
    page 2
    rivals ann
    rank cy
    rivals cy
    audit
    unban cy
    rank di
    """

  stdout = """
    page 1:
        1  ann  90
        2  bo   70
    page 2:
        2  di  70
    rivals ann:
        2  bo  70
    rank cy: banned
    rivals cy: banned
    audit: 13 answers compared, 0 differences
    rank di: 3
    25 answers compared, 0 differences

    """

  expect run_tool("--page-size 2 --rivals 1", input) == CommandResult { stdout }
}

test "a ban ends by itself, and a lifted one has no bearing on the next" {
  input = """
    submit c1 cy 50
    day 2
    ban cy 3
    day 4
    rank cy
    day 5
    rank cy
    ban cy 2
    unban cy
    ban cy 10
    day 8
    rank cy
    day 20
    rank cy
    unban cy
    """

  stdout = """
    rank cy: banned
    rank cy: 1
    rank cy: banned
    rank cy: 1
    unban cy: refused, as that player isn't banned
    15 answers compared, 0 differences

    """

  expect run_tool("", input) == CommandResult { stdout }
}

test "a banned player's results go on ageing, and can be struck out and reinstated" {
  input = """
    submit c1 cy 99
    day 3
    submit c2 cy 80
    submit c3 cy 70
    submit c4 cy 60
    disqualify c3
    ban cy 4
    disqualify c2
    reinstate c3
    day 5
    results cy
    page 1
    day 7
    page 1
    day 8
    ban cy
    rank cy
    audit
    unban cy
    rank cy
    """

  stdout = """
    results cy:
        c1  99  day 0  expired
        c2  80  day 3  struck out
        c3  70  day 3  withheld
        c4  60  day 3  withheld
    page 1: nobody
    page 1:
        1  cy  130
    rank cy: banned
    audit: 2 answers compared, 0 differences
    rank cy: unranked
    21 answers compared, 0 differences

    """

  expect run_tool("--best 2 --window 5", input) == CommandResult { stdout }
}

test "a ban, an unban or a banned player's submission is refused for the first reason" {
  input = """
    ban cy
    unban cy
    submit c1 cy 50
    unban cy
    ban cy
    ban cy 3
    submit c1 cy 60
    submit c2 cy 70
    unban cy
    submit c2 cy 5
    page 1
    """

  stdout = """
    ban cy: refused, as there's no such player
    unban cy: refused, as there's no such player
    unban cy: refused, as that player isn't banned
    ban cy 3: refused, as that player is already banned
    submit c1 cy 60: refused, as that id is already in use
    submit c2 cy 70: refused, as that player is banned
    page 1:
        1  cy  55
    11 answers compared, 0 differences

    """

  expect run_tool("", input) == CommandResult { stdout }
}

test "a ban of 0 days is a bad line" {
  expect run_tool("", "submit c1 cy 50\nrank cy\nban cy 0\nrank cy\n") == CommandResult {
    exit_code: 2,
    stdout: "rank cy: 1\n",
    stderr: "rank-shadow: line 3: a ban's days are a whole number from 1 to 1,000,000,000\n",
  }
}

test "a name that only looks like a banned player's is another player's" {
  season = "submit a1 ann 900\nban ann\nsubmit a2 ann\u{200b} 950\nrank ann\nrank ann\u{200b}"
  stdout = "rank ann: banned\nrank ann\u{200b}: 1\n5 answers compared, 0 differences\n"
  expect run_tool("season.txt", files: [("season.txt", season)]) == CommandResult { stdout }
}

test "on a day that both expires results and ends bans, each total is right" {
  input = """
    submit a1 ann 90
    submit b1 bo 80
    submit c1 cy 70
    day 2
    submit a2 ann 20
    submit c2 cy 60
    submit d1 di 20
    ban ann 3
    ban bo 3
    ban cy 4
    day 5
    page 1
    rank bo
    rank cy
    results bo
    ban bo
    unban bo
    rank bo
    day 6
    rank cy
    """

  stdout = """
    page 1:
        1  ann  20
        1  di   20
    rank bo: unranked
    rank cy: banned
    results bo:
        b1  80  day 0  expired
    rank bo: unranked
    rank cy: 1
    20 answers compared, 0 differences

    """

  expect run_tool("--best 2 --window 5", input) == CommandResult { stdout }
}

test "a ban can end on the last possible day, or outlast it" {
  input = """
    day 9223372036854775806
    submit a1 ann 1000000000
    submit a2 ann 1000000000
    submit b1 bo 5
    ban ann 1
    ban bo 1000000000
    day 9223372036854775807
    page 1
    page 1000000000
    results bo
    """

  stdout = """
    page 1:
        1  ann  2000000000
    page 1000000000: nobody
    results bo:
        b1  5  day 9223372036854775806  withheld
    10 answers compared, 0 differences

    """

  expect run_tool("", input) == CommandResult { stdout }
}
