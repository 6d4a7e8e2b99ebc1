// Finds the wordings in a story that aren't in force.
import text_search { Span }
import unicode
import ../../share/characters { without_spacing }
import ../../share/sameness { spelling_of }
import ../../src/stylebook { Entry }
import ./exact_search { find_exactly }
import ./lexicon { Found, Holders, Lexicon, is_in_capitals }

// `terms` has the positions of the entries that these words are right under, or if there are none,
// of those that they're wrong under. A form in capitals counts only for words in capitals, so "is"
// has no terms if the desk has only "IS".
pub data Mention { span: Span, text: Text, is_right: Bool, terms: List<Size> }

// A lexicon for these entries is made from this.
pub fn wordings_of(entry: Entry) -> List<Text> {
  if entry.wording is some(current) { entry.avoid + [current] } else { entry.avoid }
}

pub fn mentions_in(story: Str, entries: [Entry], lexicon: Lexicon) -> List<Mention> {
  var mentions = List<Mention>(), verdicts = Map<Text, (Bool, List<Size>)>()
  for Found { span, text, holders } in lexicon.find_in(story) {
    // Thousands of terms may list one spelling, so each form is judged only once.
    if not verdicts.has(text) { verdicts[text] = judge(text, holders, entries) }
    (is_right, terms) = verdicts[text]

    // A line break after a hyphen can make two wrong forms of the same words.
    if edit mentions.last() is some(last)
        and last.span == span
        and not (last.is_right or is_right) {
      last.terms = Set.of(last.terms + terms).keys()
    } else {
      mentions.push(Mention { span, text, is_right, terms })
    }
  }

  mentions + exact_mentions(story, entries)
}

// Returns a Mention's `is_right` and `terms`.
fn judge(text: Str, holders: Holders, entries: [Entry]) -> (Bool, List<Size>) {
  right_under = holders.all.filter(term => is_correct(text, entries[term]))
  has_capitals_only = is_in_capitals(text)
  if right_under.is_empty() {
    return (false, if has_capitals_only { holders.all } else { holders.in_any_case })
  }

  // "ice" isn't wrong under "ICE", but nor does it use that wording, whatever else the term lists.
  used = right_under.filter(term => {
    has_capitals_only or (entries[term].wording is some(current) and not is_in_capitals(current))
  })

  (true, used)
}

// The lexicon skips a joiner or a stray accent at a wording's edge, so it can miss some of these.
fn exact_mentions(story: Str, entries: [Entry]) -> List<Mention> {
  var in_force = Map<Text, List<Size>>(), mentions = List<Mention>()
  for term, entry in entries {
    if entry.wording is some(wording) { in_force.get_or_insert(wording, []).push(term) }
  }

  // Thousands of wordings may start with "al-", so this rules out most before they're looked for.
  unspaced = without_spacing(story)
  for text, terms in in_force {
    if not unspaced.contains(text.replace(" ", "").replace("\u{2800}", "")) { continue }
    for span in find_exactly(story, text) {
      mentions.push(Mention { span, text, is_right: true, terms })
    }
  }

  mentions
}

// These are in the story's order, and don't overlap. An old wording is let through where it's part
// of a current one, as "blast" is of "gas blast".
pub fn problems_among(mentions: [Mention]) -> List<Mention> {
  // Nothing that's right is marked, except by a mark that goes beyond it.
  claim every problem in result {
    mentions.has(problem) and every other in mentions {
      not (other.is_right
        and other.span.start <= problem.span.start
        and problem.span.end <= other.span.end)
    }
  }

  claim every i in 1..result.size { result[i - 1].span.end <= result[i].span.start }

  // Each mark has a term to give advice.
  claim every problem in result { not problem.terms.is_empty() }

  correct = mentions.filter(mention => mention.is_right).map(mention => mention.span)
  unexcused = mentions.filter(mention => {
    not correct.any(span => span.start <= mention.span.start and mention.span.end <= span.end)
  })

  kept = marked_ignoring_capitals(unexcused)
  var problems = List<Mention>()
  for mention in unexcused {
    if mention.terms.is_empty() or ends_inside(mention.span, kept) { continue }
    if mention.span.start >= (problems.last()?.span.end else 0) { problems.push(mention) }
  }

  problems
}

// Passing over "us aid" for "US AID" makes room for "aid convoy", which mustn't then take the mark
// from "convoy route". So these wrong words come first.
fn marked_ignoring_capitals(unexcused: [Mention]) -> List<Span> {
  var marked = List<Span>(), reached = 0
  for mention in unexcused {
    if mention.span.start < reached { continue }
    reached = mention.span.end
    if not mention.terms.is_empty() { marked.push(mention.span) }
  }

  marked
}

// `others` are in order, and don't overlap.
fn ends_inside(span: Span, others: [Span]) -> Bool {
  next = others.get(others.partition_point(other => other.end <= span.end))
  next is some(other) and other.start < span.end
}

// Accents have to match. Capitals may differ, as in a headline, unless the desk has dropped or
// listed exactly that form.
fn is_correct(written: Str, entry: Entry) -> Bool {
  current = spelling_of(entry.wording else return false)
  text = spelling_of(written)
  text == current
    or (is_recased(text, current) and not entry.avoid.any(dropped => spelling_of(dropped) == text))
}

// In capitals, Gießen has one more letter.
fn is_recased(text: Str, wording: Str) -> Bool {
  capitals = unicode.upper(wording)
  dotted = text.replace("ı", "i")
  has_same_letters = text_search.equals_no_case(dotted, wording.replace("ı", "i"))
    or (is_in_capitals(text) and text_search.equals_no_case(dotted, capitals))
  text == capitals or (has_same_letters and do_dots_agree(text, wording))
}

// I is the capital of both i and ı. But ı is never another case of i, or of its Turkish capital İ.
fn do_dots_agree(text: Str, wording: Str) -> Bool {
  (written, ruled) = (each_i_in(text), each_i_in(wording))
  if written.size != ruled.size { return false }
  for place, letter in written {
    if letter != 'I' and ruled[place] != 'I' and (letter == 'ı') != (ruled[place] == 'ı') {
      return false
    }
  }

  true
}

fn each_i_in(text: Str) -> List<Char> {
  text.chars.list().filter(char => char is 'i' | 'I' | 'ı' | 'İ')
}
