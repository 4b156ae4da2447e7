import ./commands
import ./standings { row }

fn counted(id: Str, score: Int) -> Listed { Listed { id, score, day: 0, status: :counted } }

fn can_be_submitted(word: Str) -> Bool {
  (commands.parse("rank {word}") catch _ { none }) == :rank(word)
}

test "a table shows any character that can be submitted, at either end of a name or an id" {
  plane = each(0..=16)
  for code in plane * 0x10000..(plane + 1) * 0x10000 {
    char = Char.of(u32(code)) else continue
    word = "{char}x{char}"
    if not can_be_submitted(word) { continue }
    expect labeled("a", :rows([row(1, word, 5)])) == "a:\n    1  {word}  5"
    expect labeled("a", :results([counted(word, 5)])) == "a:\n    {word}  5  day 0  counted"
  }
}

test "a control character in Go's answer can't redraw the report" {
  word = "a{each("\n", "\r", "\x1b", "\u{9b}", "\u{2028}", "\u{202e}", "\u{2066}")}b"
  expect labeled("Go", :rows([row(1, word, 5), row(2, "anna", 4)]))
    == "Go:\n    1  a\u{fffd}b   5\n    2  anna  4"
  expect labeled("Go", :results([counted(word, 5)])) == "Go:\n    a\u{fffd}b  5  day 0  counted"
}

// Each of these is two columns wide, whatever its bytes and characters.
const pairs: List<Text> = ["ab", "李", "e\u{301}é", "\u{200f}דן\u{200e}\u{61c}", "👩\u{200d}👧"]

type Pair = Int where 0 <= it < pairs.size
type Narrow = Int where 1 <= it <= 64
type Wide = Int where 65 <= it <= 300

fn word_of(width: Int, pair: Pair) -> Text { pairs[pair].repeat(width / 2) + "x".repeat(width % 2) }

test "a name or an id is padded to the widest that's at most 64 columns, and a wider one isn't" (
  narrow: List<(Narrow, Pair)>,
  wide: List<(Wide, Pair)>,
  wide_at: Size,
) {
  var words: List<(Int, Pair)> = narrow.map(((width, pair)) => (Int(width), pair))
  for (width, pair) in wide { words.insert(wide_at % (words.size + 1), (width, pair)) }
  if words.is_empty() { return }

  column = narrow.map(((width, _)) => width).max() else 0
  var rows = List<Row>(), listed = List<Listed>(), page = "a:", results = "a:"
  for at, (width, pair) in words {
    word = word_of(width, pair)
    padded = word + " ".repeat(if width > 64 { 0 } else { column - width })

    // The numbers are padded in every row, to the widest in any row.
    (number, shown) = if at == 0 { (100, "100") } else { (7, "  7") }
    rows.push(row(number, word, number))
    page.add("\n    {shown}  {padded}  {shown}")
    listed.push(counted(word, number))
    results.add("\n    {padded}  {shown}  day 0  counted")
  }

  expect labeled("a", :rows(rows)) == page
  expect labeled("a", :results(listed)) == results
}
