import ./standings { Entry }

fn row(rank: Int, player: Str, total: Int) -> Row { Row { rank, entry: Entry { player, total } } }

fn counted(id: Str, score: Int) -> Listed { Listed { id, score, day: 0, status: :counted } }

fn can_be_submitted(word: Str) -> Bool {
  (commands.parse("rank {word}") catch _ { none }) == :rank(word)
}

test "a table shows any character that can be submitted, at either end of a name or an id" {
  plane = each(0..=16)
  for code in plane * 0x10000..(plane + 1) * 0x10000 {
    char = Char.of(u32(code)) else continue
    word = "{char}x{char}"
    if not can_be_submitted(word) { continue }
    expect labeled("a", :rows([row(1, word, 5)])) == "a:\n    1  {word}  5"
    expect labeled("a", :results([counted(word, 5)])) == "a:\n    {word}  5  day 0  counted"
  }
}

test "a control character in Go's answer can't redraw the report" {
  word = "a{each("\n", "\r", "\x1b", "\u{9b}", "\u{2028}", "\u{202e}", "\u{2066}")}b"
  expect labeled("Go", :rows([row(1, word, 5), row(2, "anna", 4)]))
    == "Go:\n    1  a\u{fffd}b   5\n    2  anna  4"
  expect labeled("Go", :results([counted(word, 5)])) == "Go:\n    a\u{fffd}b  5  day 0  counted"
}
