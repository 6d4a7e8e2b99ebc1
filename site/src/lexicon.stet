// Finds whole words in a story, whatever their case and accents, and however they're spaced.
import text_search { Span }
import unicode
import ../../share/sameness { story_key }
import ./folded_story { FoldedStory }
import ./line_breaks { folded_hyphen }
import ./word_edges { is_whole }

// As "IS", "U.S." and "G7" are.
pub fn is_in_capitals(text: Str) -> Bool {
  not text.chars.any(unicode.is_lower) and text.chars.any(unicode.is_upper)
}

// The positions of the groups that have a wording, and of those whose form of it isn't in capitals.
// `hanging` has the places in its key where a space followed a hyphen, as in "pre- and post-war".
pub data Holders { hanging: List<Size>, all: List<Size> = [], in_any_case: List<Size> = [] }

// Takes each wording, folded, to the groups that have it. A story is looked up in this, so that the
// time for a keystroke doesn't grow with the number of wordings. A key has no space after a hyphen,
// since a line break there may stand for a space or for none.
pub type Lexicon {
  groups: Map<Text, List<Holders>> = Map(),
  sizes: Set<Size> = Set(),
  longest: Size = 0,
}

pub fn Lexicon.new(groups: [List<Text>]) -> Lexicon {
  var lexicon = Lexicon {}
  for position, wordings in groups {
    for wording in wordings {
      (key, hanging) = key_of(wording)
      if key.is_empty() { continue }
      _ = lexicon.sizes.add(key.size)
      lexicon.longest = max(lexicon.longest, key.size)
      edit alike = lexicon.groups.get_or_insert(key, [])
      place = alike.find_where(it => it.hanging == hanging) else alike.size
      if place == alike.size { alike.push(Holders { hanging }) }
      edit holders = alike[place]
      if holders.all.last() != position { holders.all.push(position) }
      if holders.in_any_case.last() != position and not is_in_capitals(wording) {
        holders.in_any_case.push(position)
      }
    }
  }

  lexicon
}

fn key_of(wording: Str) -> (Text, List<Size>) {
  var key = "", hanging = List<Size>(), is_after_hyphen = false
  for word in story_key(wording).words() {
    if is_after_hyphen { hanging.push(key.size) } else if not key.is_empty() { key.add(" ") }
    key.add(word)
    is_after_hyphen = word.ends_with(folded_hyphen)
  }

  (key, hanging)
}

// `text` is the story's words, as they'd be on one line.
pub data Found { span: Span, text: Text, holders: read Holders }

// Each wording at a place comes once, with all the groups that have it. They may overlap, and are
// in the story's order, with the longer first of two that start together.
pub fn Lexicon.find_in(self, story: Str) -> List<Found> {
  folded = FoldedStory(story)
  var found = List<Found>()
  for from, start in folded.starts {
    for size in reverse 1..=min(@longest, folded.keys.size - from) {
      if not @sizes.has(size) { continue }
      end = folded.ends.get(from + size) else continue
      alike = @groups.get(folded.keys[from..from + size]) else continue
      if not is_whole(story, start, end) { continue }
      for holders in alike {
        text = folded.on_one_line(from, from + size, holders.hanging) else continue
        found.push(Found { span: Span { start, end }, text, holders })
      }
    }
  }

  found
}
