// rank-shadow [OPTIONS] [FILE]
//
// Plays a season on the counted tree and on the older Go leaderboard. It exits with 1 if they ever
// differ, and with 2 if the options or the input can't be used.
import cli
import io
import ./commands
import ./counts { Count }
import ./input { Input }
import ./legacy { Board }
import ./replay { Replay, View }
import ./report
import ./season { Rules, Season }
import ./shadow { Shadow }
import ./standings { Paging }

// Ranks a season's players with a counted tree, and reports where the Go leaderboard differs.
data Options {
  file: cli.FileOrDash?,  // the season's commands, one to a line (standard input if left out)
  best: Count = 3,        // how many results count toward a total
  window: Count = 30,     // how many days a result is eligible for
  page_size: Count = 10,  // how many players are on a page
  whole_ties: Bool,       // let each page run on to the end of a tie
  rivals: Count = 2,      // how many rivals to list on each side of a player
}

Options is cli.Cli { file as "FILE" }

// Nothing is changed or compared but by the commands that play runs.
claim never uses Board.open except [play]
claim never uses Board.apply except [Shadow.apply]
claim never uses Season.apply except [Shadow.apply]
claim never uses Shadow.apply except [Replay.run]
claim never uses Shadow.ask except [Replay.run]
claim never uses Replay.run except [play]

// Go can take long to answer, so no output waits in a buffer meanwhile, where Ctrl-C would lose it.
claim before Shadow.ask(_, _) { replay.has_flushed_each_print() }

fn play(options: Options) -> u8 {
  claim result == if has_unusable_input() { 2 } else if replay.has_only_agreed() { 0 } else { 1 }

  // There's one season, which is read from the options' file and played by their rules.
  claim io.reader_or_stdin.calls.size == 1
    and Season.new.calls.size == 1
    and Board.open.calls.size == 1
  claim before io.reader_or_stdin(path) { path == options.file?.path() }
  claim before Board.open(rules) { options.gives(rules) }
  claim before Replay.run(playing, _, _) {
    options.gives(playing.both.season.rules)
      and playing.view.paging.size == options.page_size
      and playing.view.paging.whole_ties == options.whole_ties
      and playing.view.rivals_each_side == options.rivals
  }

  // Each line's command is run once, before the next line is read, and only a 2 stops short.
  claim before commands.parse(line) {
    last io.Reader.read_line returned some(latest) and line == latest
  }

  claim before Replay.run(_, number, command) {
    last commands.parse returned some(latest) and command == latest and number == lines_read()
  }

  claim before io.Reader.read_line(_, _) { has_run_each_line() }
  claim if result != 2 {
    has_run_each_line() and last io.Reader.read_line returned none
  }

  // The last line has the true counts.
  claim if result != 2 {
    last report.summary(compared, differences) returned summary
      and compared == replay.pairs_compared()
      and differences == replay.pairs_that_differed()
      and last Console.print(summary) returned _
  }

  var playing = Replay.new(
    Rules { best: options.best, window: options.window },
    View {
      paging: Paging { size: options.page_size, whole_ties: options.whole_ties },
      rivals_each_side: options.rivals,
    },
  )

  var line_number = 0
  {
    var lines = Input.open(options.file?.path())
    while lines.read_line() is some(line) {
      invariant line_number == lines_read() and has_run_each_line()
      invariant playing.compared == replay.pairs_compared()
      invariant playing.differences == replay.pairs_that_differed()

      line_number += 1
      if commands.parse(line) is some(command) { playing.run(line_number, command) }
    }
  } catch e {
    return match e {
      commands.Problem(problem) =>
        io.report(2, "rank-shadow: line {line_number}: {problem.message}")
      io.Error(error) => io.report(2, "rank-shadow: {error}")
    }
  }

  Console.print(report.summary(playing.compared, playing.differences))
  if playing.differences == 0 { 0 } else { 1 }
}

spec fn Options.gives(self, rules: Rules) -> Bool {
  rules.best == @best and rules.window == @window
}

spec fn has_unusable_input() -> Bool {
  io.reader_or_stdin failed _ or io.Reader.read_line failed _ or commands.parse failed _
}

// A call's result is none if it failed, and some(none) for a comment or the end of the input.
spec fn has_run_each_line() -> Bool {
  commands.parse.calls.size == lines_read()
    and not has_unusable_input()
    and Replay.run.calls.size == commands.parse.calls.count(call => call.result is some(some(_)))
}

spec fn lines_read() -> Int {
  io.Reader.read_line.calls.count(call => call.result is some(some(_)))
}

fn main() -> u8 {
  claim play.calls.size <= 1
  claim before play(options) {
    last cli.read<Options> returned given and identical(options, given)
  }

  claim cli.read<Options> failed _ or play returned result

  options = cli.read<Options>("rank-shadow") catch e { return cli.report(e) }
  play(options)
}
