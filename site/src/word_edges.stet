// Where a story's words start and end. No emoji is part of a word, though Unicode counts some of
// their characters as letters, digits or accents.
import unicode

// This follows a digit, "#" or "*" to make an emoji of it.
pub const keycap: Char = '\u{20e3}'

pub fn is_whole(story: Str, start: Size, end: Size) -> Bool {
  not (ends_with_word(story[..start]) or starts_with_word(story[end..]))
}

pub fn starts_with_word(text: Str) -> Bool {
  var rest = text
  first = rest.next_char() else return false
  var following = unicode.split_prefix_where(rest, is_style).1
  is_in_word(first) and not (first.is_digit() and following.next_char() == keycap)
}

fn ends_with_word(text: Str) -> Bool {
  var rest = unicode.split_suffix_where(text, is_style).0
  rest.next_back() is some(last) and is_in_word(last)
}

fn is_in_word(char: Char) -> Bool {
  unicode.is_word_char(char) and char != keycap and char != 'ℹ'
}

// These say whether the character before them is drawn as text or as an emoji.
fn is_style(char: Char) -> Bool { char is '\u{fe0e}' | '\u{fe0f}' }
