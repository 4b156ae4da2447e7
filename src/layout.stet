// Lines up rows of text in columns.
import unicode

// Each cell is printed as it is. unicode.format_table would leave out its direction marks.
pub fn indented_table(rows: [List<Text>], alignments: [unicode.Align]) -> Text {
  widths = List.filled_by(alignments.size, column => column_width(rows, column))
  var text = ""
  for at, cells in rows {
    if at > 0 { text.add("\n") }
    for column, cell in cells {
      text.add(if column == 0 { "    " } else { "  " })
      text.add(match alignments[column] {
        :right => unicode.pad_start(cell, widths[column])
        :left if column == cells.size - 1 => cell  // No line ends with spaces.
        :left => unicode.pad_end(cell, widths[column])
      })
    }
  }

  text
}

// A wider cell sticks out of its column, so that it can't swell every other row.
const max_column_width = 64

fn column_width(rows: [List<Text>], column: Int) -> Int {
  widths = rows.map(cells => unicode.display_width(cells[column]))
  widths.filter(width => width <= max_column_width).max() else 0
}
