// Runs a season's commands on both leaderboards, and prints the answers and any differences.
import ./commands { Command }
import ./report
import ./season { Change, Rules }
import ./shadow { Answers, Question, Shadow }
import ./standings { Count }

pub data View { page_size: Count, rivals_each_side: Count }

pub type Replay {
  both: Shadow,
  view: View,
  pub readonly compared: Size = 0,
  pub readonly differences: Size = 0,
}

pub fn Replay.new(rules: Rules, view: View) -> Replay { Replay { both: Shadow.new(rules), view } }

pub fn Replay.run(edit self, line_number: Int, command: Command) {
  claim @differences >= old @differences
  claim if @differences == old @differences { has_only_agreed() }

  match command {
    :change(change) => @apply(line_number, change)
    :rank(player) => @answer(line_number, :rank(player))
    :page(number) => @answer(line_number, :page(number, @view.page_size))
    :rivals(player) => @answer(line_number, :rivals(player, @view.rivals_each_side))
  }
}

// Both sides have given the same answer to each change and question so far.
pub spec fn has_only_agreed() -> Bool {
  every Shadow.apply returned answers { answers.tree == answers.go }
    and every Shadow.ask returned answers { answers.tree == answers.go }
}

// A change that both sides accept prints nothing.
fn Replay.apply(edit self, line_number: Int, change: Change) {
  answers = @both.apply(change)
  subject = report.describe_change(change)
  if @agree(line_number, subject, answers) and answers.tree is :refused(_) {
    Console.print(report.labeled(subject, answers.tree))
  }
}

fn Replay.answer(edit self, line_number: Int, question: Question) {
  answers = @both.ask(question)
  subject = report.describe_question(question)
  if @agree(line_number, subject, answers) { Console.print(report.labeled(subject, answers.tree)) }
}

// Counts the comparison, and prints both answers if they differ.
fn Replay.agree(edit self, line_number: Int, subject: Str, answers: Answers) -> Bool {
  @compared += 1
  if answers.tree == answers.go { return true }

  @differences += 1
  Console.print(report.difference(line_number, subject, answers))
  false
}
