// Draws desks and stories in any mix of cases, and holds Check copy to a plain model, which reads
// a story as a list of words.
import random
import text_search { Span }
import ./advice { about_to_change, advice_on, lapsing }
import ./copy_check { findings_in, ruled }

table Stem | small: Str | title: Str | capitals: Str {
  aid      | "aid"      | "Aid"      | "AID"
  dotted   | "u.s."     | "U.s."     | "U.S."
  group    | "g7"       | "G7"       | "G7"
  accented | "été"      | "Été"      | "ÉTÉ"
  cyrillic | "мир"      | "Мир"      | "МИР"
  number   | "9"        | "9"        | "9"
}

type Case = small | title | capitals
data Word { stem: Stem, text: Text }
data Term { wording: List<Word>?, avoid: List<List<Word>> }

fn Word.new(stem: Stem, case: Case) -> Word {
  text = match case {
    :small => stem.small
    :title => stem.title
    :capitals => stem.capitals
  }

  Word { stem, text }
}

fn text_of(words: [Word]) -> Text { words.map(word => word.text).join(" ") }
fn are_alike(a: [Word], b: [Word]) -> Bool { a.map(it => it.stem) == b.map(it => it.stem) }
fn has_small(words: [Word]) -> Bool { words.any(word => word.text != word.stem.capitals) }
fn has_capital(words: [Word]) -> Bool { words.any(word => word.text != word.stem.small) }

fn finds(form: [Word], words: [Word]) -> Bool {
  are_alike(form, words) and not (has_capital(form) and not has_small(form) and has_small(words))
}

fn Term.allows(self, words: [Word]) -> Bool {
  wording = @wording else return false
  wording == words or (are_alike(wording, words) and not @avoid.any(form => form == words))
}

// A run of words. The terms that it's `wrong_under` give advice if it's marked, and it `uses` the
// wordings of others. `is_like_wrong` ignores capitals.
data Place {
  span: Span,
  is_allowed: Bool,
  is_like_wrong: Bool,
  wrong_under: List<Size>,
  uses: List<Size>,
}

// These are in the story's order, with the longer first of two that start together.
fn places_in(story: [Word], terms: [Term]) -> List<Place> {
  var places = List<Place>()
  for from in 0..story.size {
    for to in reverse from + 1..=min(from + 3, story.size) {
      words = story[from..to]
      end = text_of(story[..to]).size
      positions = List.filled_by(terms.size, i => Size(i))
      places.push(Place {
        span: Span { start: end - text_of(words).size, end },
        is_allowed: terms.any(term => term.allows(words)),
        is_like_wrong: terms.any(term => term.avoid.any(form => are_alike(form, words))),
        wrong_under: positions.filter(i => terms[i].avoid.any(form => finds(form, words))),
        uses: positions.filter(i => {
          terms[i].allows(words) and terms[i].wording is some(wording) and finds(wording, words)
        }),
      })
    }
  }

  places
}

fn covers(outer: Span, inner: Span) -> Bool {
  outer.start <= inner.start and inner.end <= outer.end
}

// A form is up to three of the story's words, so that forms are often found, and often overlap.
fn draw_form(edit rng: random.Rng, story: [Word]) -> List<Word> {
  from = rng.below(story.size)
  words = story[from..min(from + 1 + rng.below(3), story.size)]
  case = Case.all.get(rng.below(4))
  words.map(word => if case is some(it) { Word(word.stem, it) } else { word })
}

fn draw_term(edit rng: random.Rng, story: [Word]) -> Term {
  wording = if rng.below(2) == 0 { some(draw_form(edit rng, story)) } else { none }
  Term { wording, avoid: List.filled_by(rng.below(4), _ => draw_form(edit rng, story)) }
}

fn expect_fair_check(words: [Word], terms: [Term]) {
  // Every wording is about to change, so that any use of it shows as a warning.
  entries = List.filled_by(terms.size, i => {
    avoid = terms[i].avoid.map(form => text_of(form))
    wording = terms[i].wording else return ruled(none, avoid)
    lapsing("{i}", text_of(wording), 30, avoid: avoid)
  })

  story = text_of(words)
  findings = findings_in(story, entries)
  marks = findings.marks
  desk = entries.map(it => "{it.wording else "nothing"}, not {it.avoid.join(", ")}")
  Log.line("{story} against {desk.join(" | ")}")

  places = places_in(words, terms)
  allowed = places.filter(place => place.is_allowed)
  unexcused = places.filter(place => not allowed.any(it => covers(it.span, place.span)))
  wrong = unexcused.filter(place => not place.wrong_under.is_empty())

  // Only wrong words are marked, and just the terms that find them give advice.
  marked = wrong.filter(place => marks.any(mark => mark.span == place.span))
  expect marks.map(it => (it.span, it.terms)) == marked.map(it => (it.span, it.wrong_under))
  advised = Set.of(marked.flat_map(place => place.wrong_under)).keys().sorted()
  expect advice_on(marks, entries).map(piece => piece.term).sorted() == advised

  told_to_use = advised.filter(i => terms[i].wording is not none)
  warned = Set.of(told_to_use + places.flat_map(place => place.uses)).keys().sorted()
  expect about_to_change(findings, entries).map(it => it.term) == warned.map(i => "{i}")

  // Wrong words go unmarked only if a mark is in their way.
  for Place { span, .. } in wrong {
    expect marks.any(mark => mark.span.start < span.end and span.start < mark.span.end)
  }

  // Wrong words that would be marked if capitals were ignored are marked still.
  var reached = 0
  for place in unexcused {
    if not place.is_like_wrong or place.span.start < reached { continue }
    reached = place.span.end
    expect place.wrong_under.is_empty() or marks.any(mark => covers(mark.span, place.span))
  }
}

test "marks, advice and warnings come from just the forms that find a story's words" (seed: u32) {
  var rng = random.new(seed)
  for _ in 0..50 {
    story = List.filled_by(1 + rng.below(6), _ => {
      Word(Stem.all[rng.below(Stem.all.size)], Case.all[rng.below(Case.all.size)])
    })

    expect_fair_check(story, List.filled_by(1 + rng.below(3), _ => draw_term(edit rng, story)))
  }
}
