// Finds the wordings in force where a story has their very text. That keeps them from ever being
// marked, even when the lexicon misses one that has a joiner or a stray accent at its edge.
import text_search { Span }
import unicode
import ../../share/characters { is_spacing, without_spacing }
import ./lexicon { Forms }
import ./line_breaks { is_dash, is_wrap }
import ./verdicts { Sighting, Verdict }
import ./word_edges { is_whole }

type InForce { unspaced: Text, terms: List<Size> = [] }

pub type ExactSearch { by_wording: Map<Text, InForce> = Map() }

pub fn ExactSearch.new(terms: [Forms]) -> ExactSearch {
  var search = ExactSearch {}
  for term, forms in terms {
    wording = forms.wording else continue
    unspaced = without_spacing(wording)
    search.by_wording.get_or_insert(wording, InForce { unspaced }).terms.push(term)
  }

  search
}

pub fn ExactSearch.find_in(self, story: Str) -> List<Sighting> {
  unspaced_story = without_spacing(story)
  var sightings = List<Sighting>()
  for text, InForce { unspaced, terms } in @by_wording {
    // Thousands of wordings may start with "al-", so this rules out most before they're looked for.
    if not unspaced_story.contains(unspaced) { continue }
    for span in spans_of(text, story) {
      sightings.push(Sighting { span, text, verdict: Verdict { is_right: true, terms } })
    }
  }

  sightings
}

// The places that have this very text, as whole words, even with a line break after a dash.
fn spans_of(wording: Str, story: Str) -> List<Span> {
  parts = cut_after_dashes(wording)
  var spans = List<Span>(), from = 0
  while not wording.is_empty() and story.bytes[from..].find_bytes(parts[0]) is some(offset) {
    start = from + offset
    from = start + 1
    end = story.size - (text_after(parts, story[start..]) else continue).size
    if is_whole(story, start, end) { spans.push(Span { start, end }) }
  }

  spans
}

fn cut_after_dashes(wording: Str) -> List<Str> {
  var parts = List<Str>(), start = 0, is_after_dash = false
  for (at, char) in unicode.char_indices(wording) {
    if is_after_dash {
      parts.push(wording[start..at])
      start = at
    }

    is_after_dash = is_dash(char)
  }

  parts.push(wording[start..])
  parts
}

// This is none unless the text starts with these parts, each of which may be on a new line.
fn text_after(parts: [Str], text: Str) -> Str? {
  from text

  var rest = text
  for part in parts {
    (gap, next_line) = unicode.split_prefix_where(rest, is_spacing)
    rest = try if is_wrap(gap) {
      next_line.strip_prefix(part.trim())
    } else {
      rest.strip_prefix(part)
    }
  }

  rest
}
