// Finds the wordings in a story that aren't in force.
import text_search { Span }
import unicode
import ../../src/stylebook { Entry }

pub data Mention { span: Span, text: Text, entry: Entry }

// These are in the story's order, and don't overlap. An old wording is let through where it's part
// of a current one, as "blast" is of "gas blast".
pub fn problems_in(story: Str, entries: [Entry]) -> List<Mention> {
  mentions = mentions_in(story.replace("\n", " "), entries)
  correct = mentions.filter(is_correct).map(mention => mention.span)
  var problems = List<Mention>()
  for mention in mentions.sorted_by(it => (it.span.start, -it.span.end)) {
    Span { start, end } = mention.span
    if correct.any(span => span.start <= start and end <= span.end) { continue }
    if start >= (problems.last()?.span.end else 0) { problems.push(mention) }
  }

  problems
}

fn mentions_in(story: Str, entries: [Entry]) -> List<Mention> {
  // Most wordings aren't in a given story, and this rules them out quickly.
  folded = text_search.fold(story)
  var mentions = List<Mention>()
  for entry in entries {
    for spelling in spellings_of(entry) {
      if not folded.contains(text_search.fold(spelling)) { continue }
      for span in text_search.find_all(story, spelling).filter(it => is_whole(story, it)) {
        mentions.push(Mention { span, text: story[span.start..span.end], entry })
      }
    }
  }

  mentions
}

// A story may have either kind of apostrophe, whichever the ruling has.
fn spellings_of(entry: Entry) -> List<Text> {
  var wordings = entry.avoid.map(wording => straightened(wording))
  if entry.wording is some(current) { wordings.push(straightened(current)) }
  wordings + wordings.filter(it => it.has('\'')).map(it => it.replace("'", "’"))
}

fn straightened(text: Str) -> Text { text.replace("’", "'") }

// Accents have to match. Capitals may differ, as in a headline, unless the desk has dropped exactly
// that form.
fn is_correct(mention: Mention) -> Bool {
  current = mention.entry.wording else return false
  text = straightened(mention.text)
  text == straightened(current)
    or (text_search.equals_no_case(text, straightened(current))
      and not mention.entry.avoid.any(dropped => straightened(dropped) == text))
}

fn is_whole(story: Str, span: Span) -> Bool {
  var before = story[..span.start], after = story[span.end..]
  neighbors = [before.next_back(), after.next_char()]
  not neighbors.any(neighbor => neighbor is some(char) and unicode.is_word_char(char))
}
