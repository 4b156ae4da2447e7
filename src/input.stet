// Reads a season's lines, and at their end warns if the file has changed meanwhile.
import io

pub type Input { reader: io.Reader, check: Check }

// Only an ordinary file that's named is checked.
type Check = not_checked | against(path: Path, at_start: io.Stat)

// With no path, it's standard input.
pub fn Input.open(path: Path?) -> Input {
  // This comes before the file is opened, so that no change can slip in between.
  check = Check.of(path)
  Input { reader: io.reader_or_stdin(path), check }
}

// Returns none at the end of the input.
pub fn Input.read_line(edit self) -> List<u8>? {
  line = @reader.read_line() catch e {
    // This is how the reader reports that it reached the end early, in a file that has shrunk.
    if e.reason is :busy { @check.warn_if_changed() }
    fail e
  }

  if line is none { @check.warn_if_changed() }
  line
}

// A file that can't be looked at isn't checked, and opening it reports why.
fn Check.of(named: Path?) -> Check {
  path = named else return :not_checked
  stat = (io.stat(path) catch _ { none }) else return :not_checked
  if stat.kind is :file { :against(path, stat) } else { :not_checked }
}

// A file that can no longer be looked at is as good as gone, and mustn't change the exit code.
fn Check.warn_if_changed(self) {
  :against(path, at_start) = self else return
  if (io.stat(path) catch _ { none }) != at_start {
    Log.line(
      "rank-shadow: warning: the file changed during the run, so these answers may not be for the file as it is now"
    )
  }
}
