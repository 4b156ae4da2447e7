// Strikes, appeals and the list of a player's results.
import server/scenarios { CommandResult }
import ../main { opening, run_tool }

with scenarios

test "only a strike can be undone, and the result can be struck out again" {
  input = opening + """
    reinstate a1
    reinstate zz
    disqualify a1
    reinstate a1
    rank ann
    disqualify a1
    rank ann
    """

  stdout = """
    reinstate a1: refused, as that result isn't struck out
    reinstate zz: refused, as there's no such result
    rank ann: 1
    rank ann: 3
    13 answers compared, 0 differences

    """

  expect run_tool("", input) == CommandResult { stdout }
}

test "results are listed by score, day and id, with why each counts or doesn't" {
  input = """
    submit a1 ann 100
    day 3
    submit a2 ann 90
    day 12
    submit a10 ann 90
    disqualify a1
    results ann
    submit a9 ann 90
    day 33
    results ann
    results zed
    """

  stdout = """
    results ann:
        a1   100  day 0   struck out
        a10   90  day 12  counted
        a2    90  day 3   spare
    results ann:
        a1   100  day 0   struck out
        a10   90  day 12  counted
        a9    90  day 12  spare
        a2    90  day 3   expired
    results zed: none
    11 answers compared, 0 differences

    """

  expect run_tool("--best 1", input) == CommandResult { stdout }
}

test "a reinstated result keeps its day, and one that's too old stays expired" {
  input = """
    submit a1 ann 90
    day 2
    submit a2 ann 40
    submit b1 bo 60
    reinstate a1
    reinstate zz
    disqualify a1
    rank ann
    day 6
    reinstate a1
    rank ann
    day 7
    rank ann
    disqualify a1
    reinstate a1
    results ann
    """

  stdout = """
    reinstate a1: refused, as that result isn't struck out
    reinstate zz: refused, as there's no such result
    rank ann: 2
    rank ann: 1
    rank ann: 2
    results ann:
        a1  90  day 0  expired
        a2  40  day 2  counted
    16 answers compared, 0 differences

    """

  expect run_tool("--best 1 --window 7", input) == CommandResult { stdout }
}

test "a player whose only result is struck out is unranked, and nobody's rival" {
  input = """
    submit a1 ann 90
    day 3
    day 3
    day 2
    submit a2 ann 30
    submit a3 ann 70
    submit a4 ann 1
    submit b1 bo 150
    disqualify zz
    day 29
    page 1
    day 30
    page 1
    disqualify b1
    disqualify b1
    rivals ann
    rivals bo
    """

  stdout = """
    day 2: refused, as that day has passed
    disqualify zz: refused, as there's no such result
    page 1:
        1  ann  190
        2  bo   150
    page 1:
        1  bo   150
        2  ann  101
    disqualify b1: refused, as that result is already struck out
    rivals ann: nobody
    rivals bo: unranked
    17 answers compared, 0 differences

    """

  expect run_tool("", input) == CommandResult { stdout }
}
