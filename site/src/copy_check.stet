// How a story gets its marks. Each step has a file:
//
//   1. lexicon.stet finds the words that look like one of the desk's forms.
//   2. verdicts.stet says whether each is right or wrong, and under which terms.
//   3. exact_search.stet finds the wordings in force again, in case the lexicon missed one.
//   4. marks.stet chooses which wrong words to mark.
//
// advice.stet then says what to write instead. The steps share three rules, which are in
// word_edges.stet, line_breaks.stet and capitals.stet.
import ../../src/stylebook { Entry }
import ./exact_search { ExactSearch }
import ./lexicon { Forms, Lexicon }
import ./marks { Mark, marks_among }
import ./verdicts { judge_all }

pub fn forms_of(entry: Entry) -> Forms { Forms { wording: entry.wording, avoid: entry.avoid } }

// This is slow to make for a large desk, and quick to use at each keystroke.
pub type Checker { terms: List<Forms>, lexicon: Lexicon, exact: ExactSearch }

pub fn Checker.new(terms: [Forms]) -> Checker {
  Checker { terms, lexicon: Lexicon(terms), exact: ExactSearch(terms) }
}

// `used` has the terms whose wording in force is in the story.
pub data Findings { marks: List<Mark>, used: Set<Size> }

pub fn Checker.check(self, story: Str) -> Findings {
  found = @lexicon.find_in(story)
  sightings = judge_all(found, @terms) + @exact.find_in(story)
  var used = Set<Size>()
  for sighting in sightings {
    if not sighting.verdict.is_right { continue }
    for term in sighting.verdict.terms { _ = used.add(term) }
  }

  Findings { marks: marks_among(sightings), used }
}
