// Where a story's words start and end. No emoji is part of a word, though Unicode counts some of
// their characters as letters, digits or accents.
import unicode

// This follows a digit, "#" or "*" to make an emoji of it.
pub const keycap: Char = '\u{20e3}'

// An accent counts as a letter, and an emoji or a punctuation mark as a symbol.
type Edge = letter | digit | symbol | nothing

pub fn is_whole(story: Str, start: Size, end: Size) -> Bool {
  form = unicode.trim_where(story[start..end], unicode.is_default_ignorable)
  are_apart(start_of(form), end_of(story[..start]))
    and are_apart(end_of(form), start_of(story[end..]))
}

// "US$" is whole in "US$5", but "US" isn't in "US5".
table are_apart(form: Edge, neighbor: Edge) -> Bool {
  _       | :symbol or :nothing => true
  :symbol | :digit              => true
  _       | _                   => false
}

pub fn starts_with_word(text: Str) -> Bool { start_of(text) is :letter | :digit }

fn start_of(text: Str) -> Edge {
  var rest = text
  first = rest.next_char() else return :nothing
  var following = unicode.split_prefix_where(rest, is_style).1
  if first.is_digit() and following.next_char() == keycap { :symbol } else { edge_for(first) }
}

fn end_of(text: Str) -> Edge {
  var rest = unicode.split_suffix_where(text, is_style).0
  edge_for(rest.next_back() else return :nothing)
}

fn edge_for(char: Char) -> Edge {
  if unicode.is_punctuation_or_symbol(char) or char == keycap or char == 'ℹ' { return :symbol }
  if unicode.is_digit(char) { return :digit }
  if unicode.is_word_char(char) { :letter } else { :nothing }
}

// These say whether the character before them is drawn as text or as an emoji.
fn is_style(char: Char) -> Bool { char is '\u{fe0e}' | '\u{fe0f}' }
