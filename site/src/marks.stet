// Which wrong words get a mark, when they may overlap right ones and each other.
import text_search { Span }
import ./verdicts { Sighting }

// `terms` has those that the words are wrong under.
pub data Mark { span: Span, text: Text, terms: List<Size> }

// The wrong sightings have to be in the story's order, with the longer first of two that start
// together. A wrong form is let through where it's part of a right one, as "blast" is of
// "gas blast".
pub fn marks_among(sightings: [Sighting]) -> List<Mark> {
  claim every mark in result {
    any it in sightings {
      it.span == mark.span and it.text == mark.text and it.verdict.terms == mark.terms
    }
  }

  // Nothing that's right is marked, except by a mark that goes beyond it.
  claim every mark in result {
    every other in sightings {
      not (other.verdict.is_right
        and other.span.start <= mark.span.start
        and mark.span.end <= other.span.end)
    }
  }

  claim every i in 1..result.size { result[i - 1].span.end <= result[i].span.start }

  // Each mark has a term to give advice.
  claim every mark in result { not mark.terms.is_empty() }

  right = sightings.filter(it => it.verdict.is_right).map(it => it.span)
  unexcused = sightings.filter(it => {
    not right.any(span => span.start <= it.span.start and it.span.end <= span.end)
  })

  reserved = reserved_spans(unexcused)
  var marks = List<Mark>()
  for Sighting { span, text, verdict } in unexcused {
    if verdict.is_passed_over() or ends_inside(span, reserved) { continue }
    if span.start >= (marks.last()?.span.end else 0) {
      marks.push(Mark { span, text, terms: verdict.terms })
    }
  }

  marks
}

// The wrong words that would be marked if nothing were passed over, and which keep their marks.
// Passing over "us aid" makes room for "aid convoy", which mustn't push out "convoy route".
fn reserved_spans(unexcused: [Sighting]) -> List<Span> {
  var reserved = List<Span>(), reached = 0
  for Sighting { span, verdict, .. } in unexcused {
    if span.start < reached { continue }
    reached = span.end
    if not verdict.is_passed_over() { reserved.push(span) }
  }

  reserved
}

// `others` are in order, and don't overlap.
fn ends_inside(span: Span, others: [Span]) -> Bool {
  next = others.get(others.partition_point(other => other.end <= span.end))
  next is some(other) and other.start < span.end
}
