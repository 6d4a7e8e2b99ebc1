// Finds the wordings in a story that aren't in force.
import text_search { Span }
import unicode
import ../../share/appearance { spelling_of }
import ../../src/stylebook { Entry }
import ./word_search { Lexicon, find_exactly }

// `terms` has the positions of the entries that these words are right under, or if there are none,
// of those that they're wrong under.
pub data Mention { span: Span, text: Text, is_right: Bool, terms: List<Size> }

// A lexicon for these entries is made from this.
pub fn wordings_of(entry: Entry) -> List<Text> {
  if entry.wording is some(current) { entry.avoid + [current] } else { entry.avoid }
}

pub fn mentions_in(story: Str, entries: [Entry], lexicon: Lexicon) -> List<Mention> {
  var mentions = List<Mention>(), right_under = Map<Text, List<Size>>()
  for (span, terms) in lexicon.find_in(story) {
    text = unicode.words(story[span.start..span.end]).join(" ")

    // Thousands of terms may list one spelling, so each form is judged only once.
    if not right_under.has(text) {
      right_under[text] = terms.filter(term => is_correct(text, entries[term]))
    }

    is_right = not right_under[text].is_empty()
    mentions.push(Mention {
      span,
      text,
      is_right,
      terms: if is_right { right_under[text] } else { terms },
    })
  }

  mentions + exact_mentions(story, entries)
}

// The lexicon skips a joiner or a stray accent at a wording's edge, so it can miss some of these.
fn exact_mentions(story: Str, entries: [Entry]) -> List<Mention> {
  var in_force = Map<Text, List<Size>>(), mentions = List<Mention>()
  for term, entry in entries {
    if entry.wording is some(wording) { in_force.get_or_insert(wording, []).push(term) }
  }

  for text, terms in in_force {
    for span in find_exactly(story, text) {
      mentions.push(Mention { span, text, is_right: true, terms })
    }
  }

  mentions
}

// These are in the story's order, and don't overlap. An old wording is let through where it's part
// of a current one, as "blast" is of "gas blast".
pub fn problems_among(mentions: [Mention]) -> List<Mention> {
  // Nothing that's right is marked, except by a mark that goes beyond it.
  claim every problem in result {
    mentions.has(problem) and every other in mentions {
      not (other.is_right
        and other.span.start <= problem.span.start
        and problem.span.end <= other.span.end)
    }
  }

  claim every i in 1..result.size { result[i - 1].span.end <= result[i].span.start }

  correct = mentions.filter(mention => mention.is_right).map(mention => mention.span)
  var problems = List<Mention>()
  for mention in mentions {
    Span { start, end } = mention.span
    if correct.any(span => span.start <= start and end <= span.end) { continue }
    if start >= (problems.last()?.span.end else 0) { problems.push(mention) }
  }

  problems
}

// Accents have to match. Capitals may differ, as in a headline, unless the desk has dropped or
// listed exactly that form.
fn is_correct(written: Str, entry: Entry) -> Bool {
  current = spelling_of(entry.wording else return false)
  text = spelling_of(written)

  // In capitals, Gießen has one more letter, and Işık's two kinds of i become one.
  is_recased = text_search.equals_no_case(text, current) or text == unicode.upper(current)
  text == current or (is_recased and not entry.avoid.any(dropped => spelling_of(dropped) == text))
}
