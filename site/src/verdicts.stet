// Whether the words that were found in a story are right or wrong.
import text_search { Span }
import ../../share/sameness { spelling_of }
import ./capitals { applies_to, case_of, is_recased }
import ./lexicon { Forms, Found, Reading }

// Words are right if any term allows them, and `terms` then has those whose wording they use.
// Otherwise it has the terms that they're wrong under.
pub data Verdict { is_right: Bool, terms: List<Size> }

// As "is" is, when the desk has only "IS".
pub fn Verdict.is_passed_over(self) -> Bool { not @is_right and @terms.is_empty() }

// Words in the story, and the verdict on them. `text` has them as they'd be on one line.
pub data Sighting { span: Span, text: Text, verdict: Verdict }

pub fn judge_all(found: [Found], terms: [Forms]) -> List<Sighting> {
  // Thousands of terms may list one spelling, so each text is judged only once.
  var verdicts = Map<Text, Verdict>()
  for place in found {
    for reading in place.readings {
      if not verdicts.has(reading.text) { verdicts[reading.text] = judge(reading, terms) }
    }
  }

  found.map(place => {
    text = place.readings[0].text
    var verdict = verdicts[text]
    for other in place.readings[1..] { verdict = combined(verdict, verdicts[other.text]) }
    Sighting { span: place.span, text, verdict }
  })
}

fn judge(reading: Reading, terms: [Forms]) -> Verdict {
  (written, case) = (spelling_of(reading.text), case_of(reading.text))
  allowing = reading.owners.filter(owner => allows(terms[owner.term], written))
  if allowing.is_empty() {
    wrong_under = reading.owners.filter(owner => applies_to(owner.case, case))
    return Verdict { is_right: false, terms: wrong_under.map(owner => owner.term) }
  }

  // "ice" isn't wrong under "ICE", but nor does it use that wording, whatever else the term lists.
  used = allowing.filter(owner => {
    terms[owner.term].wording is some(current) and applies_to(case_of(current), case)
  })

  Verdict { is_right: true, terms: used.map(owner => owner.term) }
}

// The wording may have other capitals, unless the desk has dropped or listed exactly that form.
fn allows(forms: Forms, written: Str) -> Bool {
  current = spelling_of(forms.wording else return false)
  written == current
    or (is_recased(written, current) and not forms.avoid.any(it => spelling_of(it) == written))
}

// Words that can be read in two ways are right if either way is.
fn combined(first: Verdict, second: Verdict) -> Verdict {
  if first.is_right != second.is_right {
    return if first.is_right { first } else { second }
  }

  Verdict { is_right: first.is_right, terms: Set.of(first.terms + second.terms).keys() }
}
