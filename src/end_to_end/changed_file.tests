// A file that changes while it's being played. test/changed_file.sh tries this on a real disk.
import sim
import server/scenarios { remove_file, run_command, write_file }
import ../legacy { Legacy }
import ../main { on_machine, run_tool }

with scenarios

const changed_warning = "rank-shadow: warning: the file changed during the run, so these answers may not be for the file as it is now\n"

// It takes several reads, so a change can come between those of its first and last lines.
fn long_season(player: Str) -> Text {
  "submit r1 {player} 5\n" + "# filler\n".repeat(2000) + "rank {player}\n"
}

// How many file operations a run makes on this season, if nothing disturbs it.
fn operations_on(season: Str) -> Int {
  before = sim.file_operations()
  _ = run_tool("season", files: [("season", season)])
  sim.file_operations() - before
}

test "whenever its file changes, a run warns or does as it would on the new file" {
  changed: Text? = each(long_season("p1") + "rank p2\n", long_season("k1"), "rank p1\n", "", none)
  last = operations_on(long_season("p1"))
  operation = each(1..=last + 1)
  on_machine([("season", long_season("p1"))], () => {
    (ran, change) = sim.pause_at_file_operation(
      operation,
      1m,
      () => run_command("season"),
      _ => if changed is some(text) { write_file("season", text) } else { remove_file("season") },
    )

    expect (change is none) == (operation > last)  // So no operation was left out.
    if change is none { expect ran.exit_code == 0 and ran.stderr == "" }

    if ran.exit_code == 2 and ran != run_command("season") {
      // The file ended early. On the fake disk, so does one that's removed while it's open.
      expect (changed else "").size < long_season("p1").size
      expect ran.stderr == changed_warning + "rank-shadow: \"season\": it's busy\n"
    } else {
      expect ran == run_command("season") or (ran.exit_code, ran.stderr) == (0, changed_warning)
    }
  })
}

test "a warning leaves a difference's 1, and a bad line ends the run without one" {
  (last_line, exit_code, stderr) = each(
    ("", 1, changed_warning),
    ("page 0", 2, "rank-shadow: line 2003: a page is a whole number from 1 to 1,000,000,000\n"),
  )

  season = long_season("p1") + last_line

  // The first operation is the look at the file that the last is compared with.
  operation = each(2..=operations_on(season))
  on_machine([("season", season)], () => {
    Legacy.rank.answer_next(:unranked)
    (ran, _) = sim.pause_at_file_operation(
      operation,
      1m,
      () => run_command("season"),
      _ => write_file("season", season + "\n"),
    )

    expect ran.stdout.starts_with("DIFFERENCE at line 2002, rank p1\n")
    expect ran.exit_code == exit_code and ran.stderr == stderr
  })
}
