// How what someone typed is cleaned up.
import unicode
import ./appearance { is_spacing, is_visible, spelling_of }

// Leaves one plain space between words, since pasted text often brings others.
pub fn tidy(text: Str) -> Text {
  var spaced = ""
  for char in unicode.trim(text).chars {
    spaced.push_char(if is_spacing(char) { ' ' } else { char })
  }

  spaced.split(' ').list().filter(word => not word.is_empty()).join(" ")
}

// Tidies each line, and drops those that show nothing.
fn visible_lines(text: Str) -> List<Text> {
  unicode.split_where(text, is_line_break).map(tidy).filter(line => is_visible(line))
}

pub fn tidy_lines(text: Str) -> Text { visible_lines(text).join("\n") }

expect tidy_lines("One\n \u{200b}\nTwo") == "One\nTwo"

pub fn is_line_break(char: Char) -> Bool {
  char is '\n' | '\r' | '\u{b}' | '\u{c}' | '\u{85}' | '\u{2028}' | '\u{2029}'
}

// Of the lines that are the same spelling, this keeps the first.
pub fn spellings_in(typed: Str) -> List<Text> {
  claim result.all_distinct(spelling => spelling_of(spelling))

  var spellings = List<Text>(), seen = Set<Text>()
  for line in visible_lines(typed) {
    invariant every spelling in spellings { seen.has(spelling_of(spelling)) }
    invariant spellings.all_distinct(spelling => spelling_of(spelling))

    if seen.add(spelling_of(line)) { spellings.push(line) }
  }

  spellings
}
