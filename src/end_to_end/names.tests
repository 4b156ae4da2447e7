// Names and ids that have invisible characters in them, or are very wide.
import server/scenarios { CommandResult }
import ../main { run_tool }

with scenarios

test "an id that begins with a byte-order mark is listed with it" {
  input = """
    submit \u{feff}r1 ann 900
    submit r1 bo 70
    results ann
    disqualify \u{feff}r1
    results ann
    results bo
    page 1
    """

  stdout = """
    results ann:
        \u{feff}r1  900  day 0  counted
    results ann:
        \u{feff}r1  900  day 0  struck out
    results bo:
        r1  70  day 0  counted
    page 1:
        1  bo  70
    7 answers compared, 0 differences

    """

  expect run_tool("", input) == CommandResult { stdout }
}

test "a direction mark is part of a name, and takes no width" {
  input = """
    submit d1 דן\u{200f} 80
    submit a1 ann 90
    submit b1 \u{200e}bo 7
    page 1
    rank דן\u{200f}
    rank דן
    rivals ann
    ban דן\u{200f}
    submit d2 דן\u{200f} 99
    audit
    """

  stdout = """
    page 1:
        1  ann  90
        2  דן\u{200f}   80
        3  \u{200e}bo    7
    rank דן\u{200f}: 2
    rank דן: unranked
    rivals ann:
        2  דן\u{200f}  80
        3  \u{200e}bo   7
    submit d2 דן\u{200f} 99: refused, as that player is banned
    audit: 9 answers compared, 0 differences
    18 answers compared, 0 differences

    """

  expect run_tool("", input) == CommandResult { stdout }
}

test "ids that differ only by a direction mark are different ids" {
  input = """
    submit \u{61c}r1 ann 50
    submit r1 ann 40
    submit r\u{200e}1 ann 30
    disqualify r\u{200e}1
    results ann
    """

  stdout = """
    results ann:
        \u{61c}r1  50  day 0  counted
        r1  40  day 0  counted
        r\u{200e}1  30  day 0  struck out
    5 answers compared, 0 differences

    """

  expect run_tool("", input) == CommandResult { stdout }
}

test "a direction override still ends the run with 2" {
  input = "submit a1 ann\u{200e} 90\nrank ann\u{200e}\nsubmit b1 bo\u{202e} 70\npage 1\n"
  expect run_tool("", input) == CommandResult {
    exit_code: 2,
    stdout: "rank ann\u{200e}: 1\n",
    stderr: "rank-shadow: line 3: a word has a control character in it\n",
  }
}

test "a name that's over 64 columns wide pads nobody else's row" {
  wide = "y".repeat(65)
  input = """
    submit a1 ann 100
    submit b1 bo 0
    submit y1 {wide} 0
    submit z1 zed 0
    page 1
    rivals zed
    """

  stdout = """
    page 1:
        1  ann  100
        2  bo     0
        2  {wide}    0
        2  zed    0
    rivals zed:
        2  bo  0
        2  {wide}  0
    6 answers compared, 0 differences

    """

  expect run_tool("--page-size 2 --whole-ties", input) == CommandResult { stdout }
}

test "an id of 64 columns sets its column's width, and one of 65 doesn't" {
  (widest, wide) = ("x".repeat(64), "y".repeat(65))
  input = """
    submit r1 ann 900
    submit {wide} ann 80
    results ann
    submit {widest} ann 7
    results ann
    """

  stdout = """
    results ann:
        r1  900  day 0  counted
        {wide}   80  day 0  counted
    results ann:
        r1{" ".repeat(62)}  900  day 0  counted
        {wide}   80  day 0  counted
        {widest}    7  day 0  counted
    5 answers compared, 0 differences

    """

  expect run_tool("", input) == CommandResult { stdout }
}
