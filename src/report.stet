// The words that the command prints.
import ./controls { with_controls_replaced }
import ./layout { indented_table }
import ./listing { Listed }
import ./season { Change }
import ./shadow { Answer, Answers, Question }
import ./standings { Row }

pub fn describe_change(change: Change) -> Text {
  match change {
    :submit(submission) => "submit {submission.id} {submission.player} {submission.score}"
    :start_day(day) => "day {day}"
    :disqualify(id) => "disqualify {id}"
    :reinstate(id) => "reinstate {id}"
    :ban(player, none) => "ban {player}"
    :ban(player, some(days)) => "ban {player} {days}"
    :unban(player) => "unban {player}"
  }
}

pub fn describe_question(question: Question) -> Text {
  match question {
    :rank(player) => "rank {player}"
    :page(number, _) => "page {number}"
    :rivals(player, _) => "rivals {player}"
    :results(player) => "results {player}"
  }
}

pub fn labeled(label: Str, answer: Answer) -> Text {
  match answer {
    :accepted => "{label}: accepted"
    :refused(refusal) => "{label}: refused, as {refusal.reason}"
    :unranked => "{label}: unranked"
    :banned => "{label}: banned"
    :rank(rank) => "{label}: {rank}"
    :rows([]) => "{label}: nobody"
    :rows(rows) => "{label}:\n{table_of_rows(rows)}"
    :results([]) => "{label}: none"
    :results(listed) => "{label}:\n{table_of_results(listed)}"
  }
}

pub fn difference(line_number: Int, subject: Str, answers: Answers) -> Text {
  claim result.starts_with("DIFFERENCE at line {line_number}, ")

  tree = labeled("  tree", answers.tree)
  go = labeled("  Go", answers.go)
  "DIFFERENCE at line {line_number}, {subject}\n{tree}\n{go}"
}

pub fn summary(compared: Int, differences: Int) -> Text {
  "{compared.with_noun("answer", "answers")} compared, {differences.with_noun("difference", "differences")}"
}

fn table_of_rows(rows: [Row]) -> Text {
  cells: List<List<Text>> =
    rows.map(row => ["{row.rank}", with_controls_replaced(row.entry.player), "{row.entry.total}"])
  indented_table(cells, [:right, :left, :right])
}

fn table_of_results(listed: [Listed]) -> Text {
  cells: List<List<Text>> = listed.map(each => [
    with_controls_replaced(each.id),
    "{each.score}",
    "day {each.day}",
    each.status.label,
  ])
  indented_table(cells, [:left, :right, :left, :left])
}
