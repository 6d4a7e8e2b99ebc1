// How what someone typed is cleaned up.
import unicode
import ./characters { is_line_break, is_spacing, is_visible }

// Leaves one plain space between words, since pasted text often brings others.
pub fn tidy(text: Str) -> Text {
  var spaced = ""
  for char in unicode.trim(text).chars {
    spaced.push_char(if is_spacing(char) { ' ' } else { char })
  }

  spaced.split(' ').list().filter(word => not word.is_empty()).join(" ")
}

// Tidies each line, and drops those that show nothing.
pub fn visible_lines(text: Str) -> List<Text> {
  unicode.split_where(text, is_line_break).map(tidy).filter(line => is_visible(line))
}

pub fn tidy_lines(text: Str) -> Text { visible_lines(text).join("\n") }

expect tidy_lines("One\n \u{200b}\nTwo") == "One\nTwo"
