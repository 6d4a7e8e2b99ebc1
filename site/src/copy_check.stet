// Finds the wordings in a story that aren't in force.
import text_search { Span }
import unicode
import ../../share/appearance { spelling_of }
import ../../src/stylebook { Entry }
import ./word_search { Searchable }

pub data Mention { span: Span, text: Text, entry: Entry }

// These are in the story's order, and don't overlap. An old wording is let through where it's part
// of a current one, as "blast" is of "gas blast".
pub fn problems_in(story: Str, entries: [Entry]) -> List<Mention> {
  mentions = mentions_in(story, entries)
  correct = mentions.filter(is_correct).map(mention => mention.span)
  var problems = List<Mention>()
  for mention in mentions.sorted_by(it => (it.span.start, -it.span.end)) {
    Span { start, end } = mention.span
    if correct.any(span => span.start <= start and end <= span.end) { continue }
    if start >= (problems.last()?.span.end else 0) { problems.push(mention) }
  }

  problems
}

fn mentions_in(story: Str, entries: [Entry]) -> List<Mention> {
  searchable = Searchable(story)
  var mentions = List<Mention>()
  for entry in entries {
    for wording in wordings_of(entry) {
      for span in searchable.find_all(wording) {
        text = unicode.words(story[span.start..span.end]).join(" ")
        mentions.push(Mention { span, text, entry })
      }
    }
  }

  mentions
}

fn wordings_of(entry: Entry) -> List<Text> {
  if entry.wording is some(current) { entry.avoid + [current] } else { entry.avoid }
}

// Accents have to match. Capitals may differ, as in a headline, unless the desk has dropped exactly
// that form.
fn is_correct(mention: Mention) -> Bool {
  current = spelling_of(mention.entry.wording else return false)
  text = spelling_of(mention.text)

  // In capitals, Gießen has one more letter, and Işık's two kinds of i become one.
  is_recased = text_search.equals_no_case(text, current) or text == unicode.upper(current)
  text == current
    or (is_recased and not mention.entry.avoid.any(dropped => spelling_of(dropped) == text))
}
