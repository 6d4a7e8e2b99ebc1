// Looks for a wording's very text in a story.
import text_search { Span }
import unicode
import ../../share/characters { is_spacing }
import ./line_breaks { is_dash, is_wrap }
import ./word_edges { is_whole }

// The places that have this very text, as whole words, even with a line break after a dash.
pub fn find_exactly(story: Str, wording: Str) -> List<Span> {
  parts = cut_after_dashes(wording)
  var spans = List<Span>(), from = 0
  while not wording.is_empty() and story.bytes[from..].find_bytes(parts[0]) is some(offset) {
    start = from + offset
    from = start + 1
    end = story.size - (text_after(parts, story[start..]) else continue).size
    if is_whole(story, start, end) { spans.push(Span { start, end }) }
  }

  spans
}

fn cut_after_dashes(wording: Str) -> List<Str> {
  var parts = List<Str>(), start = 0, is_after_dash = false
  for (at, char) in unicode.char_indices(wording) {
    if is_after_dash {
      parts.push(wording[start..at])
      start = at
    }

    is_after_dash = is_dash(char)
  }

  parts.push(wording[start..])
  parts
}

// This is none unless the text starts with these parts, each of which may be on a new line.
fn text_after(parts: [Str], text: Str) -> Str? {
  from text

  var rest = text
  for part in parts {
    (gap, next_line) = unicode.split_prefix_where(rest, is_spacing)
    rest = try if is_wrap(gap) {
      next_line.strip_prefix(part.trim())
    } else {
      rest.strip_prefix(part)
    }
  }

  rest
}
