// Reads the lines of a season's file.
import ./controls { is_control }
import ./counts { Count }
import ./scores { Score }
import ./season { Change }
import ./store { Day, Submission }

pub type Command =
  | change(Change)
  | rank(player: Text)
  | page(number: Count)
  | rivals(player: Text)
  | results(player: Text)
  | audit

pub table Problem   | message: LogLine {
  not_utf8          | "the line isn't UTF-8"
  bad_line_end      | "a line has to end with LF or CR LF"
  control_character | "a word has a control character in it"
  unknown_command   | "expected submit ID PLAYER SCORE, day DAY, disqualify ID, reinstate ID, ban PLAYER [DAYS], unban PLAYER, rank PLAYER, page NUMBER, rivals PLAYER, results PLAYER or audit"
  bad_score         | "a score is a whole number from 0 to 1,000,000,000"
  bad_day           | "a day is a whole number from 0 to 9,223,372,036,854,775,807"
  bad_ban_days      | "a ban's days are a whole number from 1 to 1,000,000,000"
  bad_page          | "a page is a whole number from 1 to 1,000,000,000"
}

// An editor may start a new line at any of these, but the input is only split at LF.
const other_line_breaks: List<Text> = ["\r", "\x0b", "\x0c", "\u{85}", "\u{2028}", "\u{2029}"]

// Returns none for a blank line or a comment.
pub fn parse(line: [u8]) -> Command? {
  claim if succeeds {
    if result is some(command) {
      spells(line.word_list(), command)
    } else {
      is_blank_or_comment(line.word_list())
    }
  }

  // A line that spells a command can only be rejected for the characters that it has.
  claim if fails and not fails :not_utf8 | :bad_line_end | :control_character {
    not is_blank_or_comment(line.word_list())
      and every command: Command { not spells(line.word_list(), command) }
  }

  text = line.utf8() else fail Problem.not_utf8

  // This goes for a comment too, which would otherwise hide the commands after the break.
  if other_line_breaks.any(mark => text.trim().contains(mark)) { fail Problem.bad_line_end }

  words = text.words().list()
  if words.is_empty() or words[0].starts_with("#") { return none }

  if words.any(word => word.char_list().any(is_control)) { fail Problem.control_character }

  match words {
    ["submit", id, player, score] =>
      :change(:submit(Submission { id, player, score: parse_number(score, Score.of, :bad_score) }))
    ["day", day] => :change(:start_day(parse_number(day, Day.of, :bad_day)))
    ["disqualify", id] => :change(:disqualify(id))
    ["reinstate", id] => :change(:reinstate(id))
    ["ban", player] => :change(:ban(player, none))
    ["ban", player, days] => :change(:ban(player, parse_number(days, Count.of, :bad_ban_days)))
    ["unban", player] => :change(:unban(player))
    ["rank", player] => :rank(player)
    ["page", number] => :page(parse_number(number, Count.of, :bad_page))
    ["rivals", player] => :rivals(player)
    ["results", player] => :results(player)
    ["audit"] => :audit
    else => fail Problem.unknown_command
  }
}

spec fn spells(words: [List<u8>], command: Command) -> Bool {
  match command {
    :change(:submit(Submission { id, player, score })) => words.size == 4
      and words[0] == "submit".bytes
      and words[1] == id.bytes
      and words[2] == player.bytes
      and parsed_int(words[3]) == score
    :change(:start_day(day)) =>
      words.size == 2 and words[0] == "day".bytes and parsed_int(words[1]) == day
    :change(:disqualify(id)) => words == ["disqualify".bytes, id.bytes]
    :change(:reinstate(id)) => words == ["reinstate".bytes, id.bytes]
    :change(:ban(player, none)) => words == ["ban".bytes, player.bytes]
    :change(:ban(player, some(days))) => words.size == 3
      and words[0] == "ban".bytes
      and words[1] == player.bytes
      and parsed_int(words[2]) == days
    :change(:unban(player)) => words == ["unban".bytes, player.bytes]
    :rank(player) => words == ["rank".bytes, player.bytes]
    :page(number) => words.size == 2 and words[0] == "page".bytes and parsed_int(words[1]) == number
    :rivals(player) => words == ["rivals".bytes, player.bytes]
    :results(player) => words == ["results".bytes, player.bytes]
    :audit => words == ["audit".bytes]
  }
}

spec fn is_blank_or_comment(words: [List<u8>]) -> Bool {
  words.is_empty() or words[0].get(0) == '#'
}

// `in_range` is a ranged type's `of`, which returns none for a number that's outside it.
fn parse_number<T>(word: Str, in_range: fn(Int) -> T?, problem: Problem) -> T {
  in_range(word.to_int() else fail problem) else fail problem
}
