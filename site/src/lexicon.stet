// Finds the desk's forms in a story as whole words, whatever their case, accents and spacing. The
// story is looked up in a map, so that the time for a keystroke doesn't grow with the desk.
import text_search { Span }
import ../../share/sameness { story_key }
import ./capitals { Case, case_of }
import ./folded_story { FoldedStory }
import ./line_breaks { folded_hyphen }
import ./word_edges { is_whole }

// A term's forms are its wording in force, and what to avoid. A term is known by its position.
pub data Forms { wording: Text?, avoid: List<Text> }

fn Forms.all(self) -> List<Text> {
  if @wording is some(current) { @avoid + [current] } else { @avoid }
}

// A term that has a form. If it has several alike, as "NATO" and "Nato" are, `case` is :capitals
// only if they all are.
pub data Owner { term: Size, case: Case }

// A key has no space after a hyphen, since a line break there may stand for a space or for none. So
// "pre- and" and "pre-and" are two spacings of one key. `hanging` has where such spaces were.
type Spacing { hanging: List<Size>, owners: List<Owner> = [] }

pub type Lexicon {
  by_key: Map<Text, List<Spacing>> = Map(),
  key_sizes: Set<Size> = Set(),
  longest_key: Size = 0,
}

pub fn Lexicon.new(terms: [Forms]) -> Lexicon {
  var lexicon = Lexicon {}
  for term, forms in terms {
    for form in forms.all() { lexicon.add(form, term) }
  }

  lexicon
}

fn Lexicon.add(edit self, form: Str, term: Size) {
  (key, hanging) = key_of(form)
  if key.is_empty() { return }
  _ = @key_sizes.add(key.size)
  @longest_key = max(@longest_key, key.size)

  edit spacings = @by_key.get_or_insert(key, [])
  position = spacings.find_where(it => it.hanging == hanging) else spacings.size
  if position == spacings.size { spacings.push(Spacing { hanging }) }

  edit owners = spacings[position].owners
  if edit owners.last() is some(owner) and owner.term == term {
    if owner.case is :capitals { owner.case = case_of(form) }
  } else {
    owners.push(Owner { term, case: case_of(form) })
  }
}

fn key_of(form: Str) -> (Text, List<Size>) {
  var key = "", hanging = List<Size>(), is_after_hyphen = false
  for word in story_key(form).words() {
    if is_after_hyphen { hanging.push(key.size) } else if not key.is_empty() { key.add(" ") }
    key.add(word)
    is_after_hyphen = word.ends_with(folded_hyphen)
  }

  (key, hanging)
}

// Words that look like a form. They have at least one reading, and may have more if a line breaks
// after a hyphen.
pub data Found { span: Span, readings: List<Reading> }

// The story's words as they'd be on one line, and the terms that have a form like that.
pub data Reading { text: Text, owners: [Owner] }

// These may overlap. They're in the story's order, with the longer first of two that start
// together.
pub fn Lexicon.find_in(self, story: Str) -> List<Found> {
  folded = FoldedStory(story)
  var found = List<Found>()
  for from, start in folded.starts {
    for size in reverse 1..=min(@longest_key, folded.keys.size - from) {
      if not @key_sizes.has(size) { continue }
      end = folded.ends.get(from + size) else continue
      spacings = @by_key.get(folded.keys[from..from + size]) else continue
      if not is_whole(story, start, end) { continue }

      var readings = List<Reading>()
      for spacing in spacings {
        text = folded.on_one_line(from, from + size, spacing.hanging) else continue
        readings.push(Reading { text, owners: spacing.owners })
      }

      if not readings.is_empty() { found.push(Found { span: Span { start, end }, readings }) }
    }
  }

  found
}
