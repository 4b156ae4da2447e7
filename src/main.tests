// These tests, and those on each subject in end_to_end/, run the real main on a simulated machine,
// with the real Go code.
import server/scenarios { CommandResult, run_command }
import ./season { Refusal }

with scenarios

pub const opening = """
  submit a1 ann 90
  day 3
  submit a2 ann 30
  submit a3 ann 70
  submit c1 cy 130
  submit b1 bo 130

  """

// Each run has a new machine, whose disk has just these files.
pub fn run_tool(arguments: Str, input: Str = "", files: [(Str, [u8])] = []) -> CommandResult {
  var ran = CommandResult {}
  on_machine(files, () => { ran = run_command(arguments, input) })
  ran
}

pub fn on_machine(files: [(Str, [u8])], scene: fn()) {
  scenarios.run(main, autostart: false, files: files, scene)
}

test "questions are answered as the season goes on" {
  input = opening + """
    page 1
    # Ann's 30 takes the place of her 70.
    disqualify a3
    disqualify a3
    rank ann
    rivals cy
    day 7
    page 2
    page 3
    rank di
    """

  stdout = """
    page 1:
        1  ann  160
        2  bo   130
    disqualify a3: refused, as that result is already struck out
    rank ann: 3
    rivals cy:
        1  bo   130
        3  ann  120
    page 2:
        3  ann  30
    page 3: nobody
    rank di: unranked
    15 answers compared, 0 differences

    """

  expect run_tool("--best 2 --window 7 --page-size 2 --rivals 1", input) == CommandResult { stdout }
}

test "each refusal is printed with its change and its reason" {
  input = opening + """
    submit a1 di 5
    day 2
    disqualify d1
    disqualify a1
    disqualify a1
    reinstate a2
    ban di
    unban bo
    ban bo
    ban bo 3
    submit b2 bo 5
    """

  stdout = """
    submit a1 di 5: refused, as that id is already in use
    day 2: refused, as that day has passed
    disqualify d1: refused, as there's no such result
    disqualify a1: refused, as that result is already struck out
    reinstate a2: refused, as that result isn't struck out
    ban di: refused, as there's no such player
    unban bo: refused, as that player isn't banned
    ban bo 3: refused, as that player is already banned
    submit b2 bo 5: refused, as that player is banned
    17 answers compared, 0 differences

    """

  expect run_tool("", input) == CommandResult { stdout }
  expect Refusal.all.all(refusal => stdout.contains(refusal.reason))  // So none is left out.
}
