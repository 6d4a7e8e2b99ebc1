// What a reporter is told about the wordings in a story.
import text_search
import ../../share/sameness { appearance }
import ../../src/stylebook { Entry }
import ./copy_check { Findings }
import ./marks { Mark }

pub data WrongForm { text: Text, count: Size = 0 }

// `term` is the position of an entry.
pub data Advice { key term: Size, forms: List<WrongForm> }

// There's one for each term, in the order that they're first marked, and then by name.
pub fn advice_on(marks: [Mark], entries: [Entry]) -> List<Advice> {
  var first_at = Map<Size, Size>(), forms = Map<Size, Map<Text, WrongForm>>()
  for mark in marks {
    look = appearance(mark.text)
    for term in mark.terms {
      _ = first_at.get_or_insert(term, mark.span.start)
      forms.get_or_insert(term, Map()).get_or_insert(look, WrongForm { text: mark.text }).count += 1
    }
  }

  terms = first_at.keys().sorted_by(term => (first_at[term], name_order(entries[term])))
  terms.map(term => Advice { term, forms: forms[term].values() })
}

// The entries whose wording the story uses or is told to use, and that will soon change. The
// soonest comes first.
pub fn about_to_change(findings: Findings, entries: [Entry]) -> List<Entry> {
  var terms = copy findings.used
  for mark in findings.marks {
    for term in mark.terms { _ = terms.add(term) }
  }

  var changing = List<Entry>()
  for term in terms {
    if entries[term].change?.deadline.is_soon == true { changing.push(entries[term]) }
  }

  changing.sorted_by(entry => (entry.change?.deadline.at else Moment.epoch(), name_order(entry)))
}

fn name_order(entry: Entry) -> (Text, Text) { (text_search.fold(entry.term), entry.term) }
