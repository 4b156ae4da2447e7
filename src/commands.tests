test "each command is read, however its words are spaced" {
  expect parse(" submit  r1\tzoë 1000000000 ")
    == :change(:submit(Submission { id: "r1", player: "zoë", score: 1_000_000_000 }))
  expect parse("day 9223372036854775807") == :change(:start_day(Int.max_value()))
  expect parse("disqualify r1") == :change(:disqualify("r1"))
  expect parse("reinstate r1") == :change(:reinstate("r1"))
  expect parse("ban cy") == :change(:ban("cy", none))
  expect parse("ban cy 1000000000") == :change(:ban("cy", 1_000_000_000))
  expect parse("unban cy") == :change(:unban("cy"))
  expect parse("rank #1fan") == :rank("#1fan")
  expect parse("page 1") == :page(1)
  expect parse("rivals ann") == :rivals("ann")
  expect parse("results ann") == :results("ann")
  expect parse("audit") == :audit
}

// The claim on parse would let it refuse every line.
test "any name and any number in range is accepted" (score: Score, day: Day, page: Count) {
  name = each("a", "Ann", "#1", "7", "audit", "o'neil-2", "李", "😀")
  expect parse("submit {name} {name} {score}") is some(:change(:submit(_)))
  expect parse("day {day}") == :change(:start_day(day))
  expect parse("page {page}") == :page(page)
  for word in ["disqualify", "reinstate", "ban", "unban", "rank", "rivals", "results"] {
    expect parse("{word} {name}") is not none
  }
}

// These are listed here, so that a change in the library's idea of what's unsafe can't go unseen.
table is_ruled_out(code: Int) -> Bool {
  0..=0x20 or 0x7f..=0x9f            => true  // controls, and the space between words
  0x2028 or 0x2029                   => true  // line and paragraph separators
  0x202a..=0x202e or 0x2066..=0x2069 => true  // direction embeddings, overrides and isolates
  0x10fe80..=0x10feff                => true  // Stet's stand-ins for bytes that aren't UTF-8
  else                               => false
}

test "a name or an id can have any character anywhere, but for those that are ruled out" {
  plane = each(0..=16)
  for code in plane * 0x10000..(plane + 1) * 0x10000 {
    char = Char.of(u32(code)) else continue
    word = "{char}a{char}b{char}"
    if is_ruled_out(code) {
      expect parse("submit {word} ann 5") fails _
      expect parse("submit r1 {word} 5") fails _
    } else {
      expect parse("submit {word} {word} 5")
        == :change(:submit(Submission { id: word, player: word, score: 5 }))
    }
  }
}

test "blank lines and comments are skipped" {
  expect parse(each("", " \t", "# day 3", "  #x")) is none
}

// Each of Unicode's line breaks, but for the LF at which the input has already been split.
fn each_line_break() -> Str { each("\r", "\x0b", "\x0c", "\u{85}", "\u{2028}", "\u{2029}") }

test "what looks like two lines is never taken for one" (first: Text, second: Text) {
  start = each("#", "  # ", "rank ", "submit r1 ")
  end = each("audit", "disqualify r1", "day 3")
  expect parse("{start}{first}{each_line_break()}{second}{end}") fails _
}

test "a spare CR or a page break at either end of a line is harmless" {
  (before, after) = (each("", "\r", "\x0c"), each("", "\r", "\r ", "\x0c"))
  expect parse("{before}audit{after}") == :audit
  expect parse("{before}# audit{after}") is none
}

// In UTF-8, these share bytes with the line breaks.
expect parse("# Åsa – 3 × 90… ✨") is none

test "a line with the wrong words is refused" {
  expect parse(
    each("Rank ann", "rank", "rank ann bo", "submit r1 ann", "expire 3")
  ) fails :unknown_command
  expect parse(each("ban", "ban cy 3 4", "unban cy 3", "reinstate")) fails :unknown_command
  expect parse([0xff]) fails :not_utf8
  expect parse(each("rank \x1b[2J", "rank a\0b")) fails :control_character
}

test "a number that's out of range is refused" {
  expect parse("submit r1 ann {each("-1", "1000000001", "1.5", "ten")}") fails :bad_score
  expect parse("day {each("-1", "9223372036854775808")}") fails :bad_day
  expect parse("page {each("0", "1000000001")}") fails :bad_page
  expect parse("ban cy {each("0", "-1", "1000000001", "1.5", "ever")}") fails :bad_ban_days
}

test "no line causes a panic" (line: List<u8>) {
  _ = parse(line) catch _ { none }
}
