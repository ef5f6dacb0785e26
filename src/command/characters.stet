// Characters that can make a text look like something other than what it is.
pub module

import unicode

// Some editors and programs begin their text with this, and it isn't meant as part of the first
// word.
internal const byte_order_mark = "\u{FEFF}"

// Returns the first character between the line's words that an editor may show as a new line.
internal fn inner_break(line: Str) -> Char? {
  for c in unicode.trim(line).chars {
    if c is '\u{B}' | '\u{C}' | '\r' | '\u{85}' | '\u{2028}' | '\u{2029}' { return c }
  }

  none
}

// Returns the first character that Unicode calls default ignorable, which shows as nothing.
pub fn first_invisible(text: Str) -> Char? {
  text.char_list().first_where(c => unicode.is_default_ignorable(c))
}

pub fn code_point(c: Char) -> Text { "U+{Int(c).hex(4).upper_ascii()}" }
