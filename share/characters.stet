// The characters that draw nothing.
import unicode

// Unicode calls this a symbol, but it looks like a space.
const braille_blank: Char = '\u{2800}'

pub fn is_spacing(char: Char) -> Bool { char.is_space() or char == braille_blank }

// Lets a library's `words` split where `is_spacing` would. In a browser that's much quicker than
// asking about each character.
pub fn with_real_spaces(text: Str) -> Text { text.replace("{braille_blank}", " ") }

pub fn is_line_break(char: Char) -> Bool {
  char is '\n' | '\r' | '\u{b}' | '\u{c}' | '\u{85}' | '\u{2028}' | '\u{2029}'
}

pub fn is_hidden(char: Char) -> Bool {
  is_control = char is '\u{0}'..='\u{1f}' | '\u{7f}'..='\u{9f}'
  if is_control { not char.is_space() } else { unicode.is_default_ignorable(char) }
}

pub fn is_visible(text: Str) -> Bool {
  not unicode.trim_where(text, char => is_spacing(char) or is_hidden(char)).is_empty()
}

pub fn without_hidden(text: Str) -> Text { unicode.split_where(text, is_hidden).join("") }
pub fn without_spacing(text: Str) -> Text { unicode.split_where(text, is_spacing).join("") }
