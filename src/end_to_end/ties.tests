// Pages that meet a tie, with and without --whole-ties.
import server/scenarios { CommandResult }
import ../main { run_tool }

with scenarios

// Three of the five players tie, behind Ann and ahead of Ed.
const tied_opening = """
  submit d1 di 70
  submit a1 ann 90
  submit c1 cy 70
  submit e1 ed 50
  submit b1 bo 70

  """

test "without --whole-ties, a page can end in the middle of a tie" {
  input = tied_opening + """
    page 1
    page 2
    page 3
    """

  stdout = """
    page 1:
        1  ann  90
        2  bo   70
    page 2:
        2  cy  70
        2  di  70
    page 3:
        5  ed  50
    8 answers compared, 0 differences

    """

  expect run_tool("--page-size 2", input) == CommandResult { stdout }
}

test "with --whole-ties, a page runs on to the end of a tie" {
  input = tied_opening + "page 1\n"
  stdout = """
    page 1:
        1  ann  90
        2  bo   70
        2  cy   70
        2  di   70
    6 answers compared, 0 differences

    """

  expect run_tool("--page-size 2 --whole-ties", input) == CommandResult { stdout }
}

test "the page after one that ran on shows nobody again" {
  input = tied_opening + """
    page 1
    page 2
    page 3
    audit
    """

  stdout = """
    page 1:
        1  ann  90
        2  bo   70
        2  cy   70
        2  di   70
    page 2:
        5  ed  50
    page 3: nobody
    audit: 18 answers compared, 0 differences
    26 answers compared, 0 differences

    """

  expect run_tool("--page-size 2 --whole-ties", input) == CommandResult { stdout }
}

test "a tie that ends within a page, or at its end, adds nothing" {
  input = """
    submit a1 ann 90
    submit b1 bo 70
    submit c1 cy 70
    submit d1 di 60
    submit e1 ed 60
    submit f1 flo 40
    submit g1 gus 10
    page 1
    page 2
    page 3
    page 4
    audit
    """

  stdout = """
    page 1:
        1  ann  90
        2  bo   70
        2  cy   70
    page 2:
        4  di   60
        4  ed   60
        6  flo  40
    page 3:
        7  gus  10
    page 4: nobody
    audit: 25 answers compared, 0 differences
    36 answers compared, 0 differences

    """

  expect run_tool("--page-size 3 --whole-ties", input) == CommandResult { stdout }
}

test "the rows that a tie adds are padded with the rest" {
  input = """
    submit a1 ann 100
    submit b1 bo 90
    submit c1 cy 80
    submit d1 di 5
    submit e1 evangeline 5
    submit f1 flo 4
    page 1
    page 2
    """

  stdout = """
    page 1:
        1  ann  100
        2  bo    90
    page 2:
        3  cy          80
        4  di           5
        4  evangeline   5
    8 answers compared, 0 differences

    """

  expect run_tool("--page-size 2 --whole-ties", input) == CommandResult { stdout }
}

test "only players who are in the standings now can tie" {
  input = """
    submit d1 di 70
    day 2
    submit a1 ann 90
    submit b1 bo 70
    submit c1 cy 40
    submit c2 cy 30
    submit c3 cy 20
    submit e1 ed 70
    ban ed 3
    page 1
    disqualify c2
    page 1
    day 5
    page 1
    """

  stdout = """
    page 1:
        1  ann  90
        2  bo   70
        2  cy   70
        2  di   70
    page 1:
        1  ann  90
        2  bo   70
        2  di   70
    page 1:
        1  ann  90
        2  bo   70
        2  ed   70
    14 answers compared, 0 differences

    """

  expect run_tool("--best 2 --window 5 --page-size 2 --whole-ties", input)
    == CommandResult { stdout }
}

test "a tie at 0 is a tie like any other" {
  input = """
    page 1
    submit c1 cy 0
    submit b1 bo 0
    submit Z1 Zed 0
    submit a1 ann 0
    page 1
    """

  stdout = """
    page 1: nobody
    page 1:
        1  Zed  0
        1  ann  0
        1  bo   0
        1  cy   0
    6 answers compared, 0 differences

    """

  expect run_tool("--page-size 1 --whole-ties", input) == CommandResult { stdout }
}

test "--whole-ties changes nothing about rank, rivals or results" {
  input = tied_opening + """
    rank di
    rank ed
    rivals ann
    rivals ed
    results cy
    """

  stdout = """
    rank di: 2
    rank ed: 5
    rivals ann:
        2  bo  70
    rivals ed:
        2  di  70
    results cy:
        c1  70  day 0  counted
    10 answers compared, 0 differences

    """

  expect run_tool("--page-size 2 --rivals 1 --whole-ties", input) == CommandResult { stdout }
}
