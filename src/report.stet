// The words that the command prints.
import unicode
import ./commands
import ./listing { Listed }
import ./season { Change }
import ./shadow { Answer, Answers, Question }
import ./standings { Row }

// A wider name or id sticks out of its column, so that it can't swell every other row.
const max_column_width = 64

pub fn describe_change(change: Change) -> Text {
  match change {
    :submit(submission) => "submit {submission.id} {submission.player} {submission.score}"
    :start_day(day) => "day {day}"
    :disqualify(id) => "disqualify {id}"
    :reinstate(id) => "reinstate {id}"
    :ban(player, none) => "ban {player}"
    :ban(player, some(days)) => "ban {player} {days}"
    :unban(player) => "unban {player}"
  }
}

pub fn describe_question(question: Question) -> Text {
  match question {
    :rank(player) => "rank {player}"
    :page(number, _) => "page {number}"
    :rivals(player, _) => "rivals {player}"
    :results(player) => "results {player}"
  }
}

pub fn labeled(label: Str, answer: Answer) -> Text {
  match answer {
    :accepted => "{label}: accepted"
    :refused(refusal) => "{label}: refused, as {refusal.reason}"
    :unranked => "{label}: unranked"
    :banned => "{label}: banned"
    :rank(rank) => "{label}: {rank}"
    :rows([]) => "{label}: nobody"
    :rows(rows) => "{label}:\n{table_of_rows(rows)}"
    :results([]) => "{label}: none"
    :results(listed) => "{label}:\n{table_of_results(listed)}"
  }
}

pub fn difference(line_number: Int, subject: Str, answers: Answers) -> Text {
  claim result.starts_with("DIFFERENCE at line {line_number}, ")

  tree = labeled("  tree", answers.tree)
  go = labeled("  Go", answers.go)
  "DIFFERENCE at line {line_number}, {subject}\n{tree}\n{go}"
}

pub fn summary(compared: Int, differences: Int) -> Text {
  "{compared.with_noun("answer", "answers")} compared, {differences.with_noun("difference", "differences")}"
}

fn table_of_rows(rows: [Row]) -> Text {
  cells: List<List<Text>> =
    rows.map(row => ["{row.rank}", with_controls_replaced(row.entry.player), "{row.entry.total}"])
  indented_table(cells, [:right, :left, :right])
}

fn table_of_results(listed: [Listed]) -> Text {
  cells: List<List<Text>> = listed.map(each => [
    with_controls_replaced(each.id),
    "{each.score}",
    "day {each.day}",
    each.status.label,
  ])
  indented_table(cells, [:left, :right, :left, :left])
}

// Nothing that can be submitted is changed, but a wrong answer from Go could hold anything.
fn with_controls_replaced(word: Str) -> Text {
  var shown = ""
  for char in word.chars {
    shown.push_char(if commands.is_control(char) { '\u{fffd}' } else { char })
  }

  shown
}

// Each cell is printed as it is. unicode.format_table would leave out its direction marks.
fn indented_table(rows: [List<Text>], alignments: [unicode.Align]) -> Text {
  widths = List.filled_by(alignments.size, column => column_width(rows, column))
  var text = ""
  for at, cells in rows {
    if at > 0 { text.add("\n") }
    for column, cell in cells {
      text.add(if column == 0 { "    " } else { "  " })
      text.add(match alignments[column] {
        :right => unicode.pad_start(cell, widths[column])
        :left if column == cells.size - 1 => cell  // No line ends with spaces.
        :left => unicode.pad_end(cell, widths[column])
      })
    }
  }

  text
}

fn column_width(rows: [List<Text>], column: Int) -> Int {
  widths = rows.map(cells => unicode.display_width(cells[column]))
  widths.filter(width => width <= max_column_width).max() else 0
}
