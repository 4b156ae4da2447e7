// The control characters, which a line is rejected for and a table never shows.

// Names are printed back, so they mustn't be able to redraw the report. The three direction marks
// can't: each acts as an unseen letter would, and they're common in Hebrew and Arabic.
pub fn is_control(char: Char) -> Bool {
  char.is_unsafe_to_print() and char is not '\u{200e}' | '\u{200f}' | '\u{61c}'
}

// Nothing that can be submitted is changed, but a wrong answer from Go could hold anything.
pub fn with_controls_replaced(word: Str) -> Text {
  var shown = ""
  for char in word.chars {
    shown.push_char(if is_control(char) { '\u{fffd}' } else { char })
  }

  shown
}
