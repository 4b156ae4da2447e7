// Runs a season's commands on both leaderboards, and prints the answers and any differences.
import system { Stdout }
import ./commands { Command }
import ./counts { Count }
import ./report
import ./season { Change, Rules, Season }
import ./shadow { Answers, Question, Shadow }
import ./standings { Paging, Standings, page_of }

pub data View { paging: Paging, rivals_each_side: Count }

pub type Replay {
  pub readonly both: Shadow,
  pub readonly view: View,
  pub readonly compared: Size = 0,
  pub readonly differences: Size = 0,
}

pub fn Replay.new(rules: Rules, view: View) -> Replay { Replay { both: Shadow.new(rules), view } }

pub fn Replay.run(edit self, line_number: Int, command: Command) {
  claim @compared == old @compared + pairs_compared()
  claim @differences == old @differences + pairs_that_differed()
  claim (@differences == old @differences) == has_only_agreed()

  // Both sides get this command, and no other.
  claim Shadow.apply.calls.size == Int(command is :change(_))
  claim match command {
    :change(change) => Shadow.apply(change: change) called and Shadow.ask never called
    :rank(player) => has_asked_only(:rank(player))
    :page(number) => has_asked_only(:page(number, old @view.paging))
    :rivals(player) => has_asked_only(:rivals(player, old @view.rivals_each_side))
    :results(player) => has_asked_only(:results(player))
    :audit => has_asked_everything(old @both.season, old @view)
  }

  // Each difference is printed, with its line, what it's about and both answers.
  claim after Shadow.apply(_, change) returned answers {
    answers.tree == answers.go
      or Console.print(
        report.difference(line_number, report.describe_change(change), answers)
      ) called
  }

  claim after Shadow.ask(_, question) returned answers {
    answers.tree == answers.go
      or Console.print(
        report.difference(line_number, report.describe_question(question), answers)
      ) called
  }

  claim before report.difference(_, _, answers) { answers.tree != answers.go }

  // Otherwise a question's answer is printed, and nothing else is.
  claim command is :audit or Console.print.calls.size <= 1
  claim after Shadow.ask(_, question) returned answers {
    command is :audit
      or answers.tree != answers.go
      or Console.print(report.labeled(report.describe_question(question), answers.tree)) called
  }

  // A change that both sides refuse is printed with its reason, and one that both make is silent.
  claim after Shadow.apply(_, change) returned answers {
    answers.tree != answers.go
      or if answers.tree is :accepted {
        Console.print never called
      } else {
        Console.print(report.labeled(report.describe_change(change), answers.tree)) called
      }
  }

  match command {
    :change(change) => @apply(line_number, change)
    :rank(player) => @answer(line_number, :rank(player))
    :page(number) => @answer(line_number, :page(number, @view.paging))
    :rivals(player) => @answer(line_number, :rivals(player, @view.rivals_each_side))
    :results(player) => @answer(line_number, :results(player))
    :audit => @audit(line_number)
  }
}

spec fn has_asked_only(question: Question) -> Bool {
  Shadow.ask.calls.size == 1 and Shadow.ask(question: question) called
}

// Both sides have given the same answer to each change and question so far.
pub spec fn has_only_agreed() -> Bool {
  every Shadow.apply returned answers { answers.tree == answers.go }
    and every Shadow.ask returned answers { answers.tree == answers.go }
}

pub spec fn pairs_compared() -> Int { Shadow.apply.calls.size + Shadow.ask.calls.size }

pub spec fn pairs_that_differed() -> Int {
  Shadow.apply.calls.count(call => call.result is some(answers) and answers.tree != answers.go)
    + Shadow.ask.calls.count(call => call.result is some(answers) and answers.tree != answers.go)
}

pub spec fn has_flushed_each_print() -> Bool {
  after Console.print(_) returned _ { Stdout.flush called }
}

// A change that both sides accept prints nothing.
fn Replay.apply(edit self, line_number: Int, change: Change) {
  answers = @both.apply(change)
  subject = report.describe_change(change)
  if @agree(line_number, subject, answers) and answers.tree is :refused(_) {
    print_now(report.labeled(subject, answers.tree))
  }
}

fn Replay.answer(edit self, line_number: Int, question: Question) {
  answers = @both.ask(question)
  subject = report.describe_question(question)
  if @agree(line_number, subject, answers) { print_now(report.labeled(subject, answers.tree)) }
}

// Asks all about the standings and everyone's results, and prints only the answers that differ.
fn Replay.audit(edit self, line_number: Int) {
  claim has_asked_everything(old @both.season, old @view)

  questions = every_question(@both.season, @view)
  earlier = @differences
  for at, question in questions {
    invariant every asked in questions[..at] { Shadow.ask(question: asked) called }
    invariant @differences == earlier + pairs_that_differed()

    // Each difference is printed before the next question is asked.
    invariant after Shadow.ask(_, asked) returned answers {
      answers.tree == answers.go
        or Console.print(
          report.difference(line_number, report.describe_question(asked), answers)
        ) called
    }

    _ = @agree(line_number, report.describe_question(question), @both.ask(question))
  }

  print_now("audit: {report.summary(questions.size, @differences - earlier)}")
}

spec fn has_asked_everything(season: Season, view: View) -> Bool {
  every player, _ in season.standings.totals {
    Shadow.ask(question: :rank(player)) called
      and Shadow.ask(question: :rivals(player, view.rivals_each_side)) called
  }
    and every player: Text {
      if season.knows(player) { Shadow.ask(question: :results(player)) called }
    }
    and every number: Count {
      if is_page_to_audit(season.standings, view, number) {
        Shadow.ask(question: :page(number, view.paging)) called
      }
    }
}

// The pages go one past the end, where a player that only Go has could be.
spec fn is_page_to_audit(standings: Standings, view: View, number: Int) -> Bool {
  number == 1 or not page_of(standings.entries(), number - 1, view.paging).is_empty()
}

fn every_question(season: Season, view: View) -> List<Question> {
  questions_on_standings(season.standings, view)
    + season.known_players().sorted().map(player => Question.results(player))
}

fn questions_on_standings(standings: Standings, view: View) -> List<Question> {
  claim every player, _ in standings.totals {
    result.has(:rank(player)) and result.has(:rivals(player, view.rivals_each_side))
  }

  claim every number: Count {
    if is_page_to_audit(standings, view, number) { result.has(:page(number, view.paging)) }
  }

  pages = standings.page_count(view.paging) + 1
  var questions = List.filled_by(pages, at => Question.page(at + 1, view.paging))
  for player in standings.totals.keys().sorted() {
    invariant every number: Count {
      if number <= pages {
        questions.get(number - 1) == Question.page(number, view.paging)
      }
    }

    questions.push(:rank(player))
    questions.push(:rivals(player, view.rivals_each_side))
  }

  questions
}

// Counts the comparison, and prints both answers if they differ.
fn Replay.agree(edit self, line_number: Int, subject: Str, answers: Answers) -> Bool {
  @compared += 1
  if answers.tree == answers.go { return true }

  @differences += 1
  print_now(report.difference(line_number, subject, answers))
  false
}

fn print_now(text: Str) {
  Console.print(text)
  _ = Stdout.flush()  // If output is lost, the runtime keeps the run from ending with 0.
}
