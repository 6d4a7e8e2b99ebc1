// Finds whole words in a story, whatever their case and accents, and however they're spaced.
import text_search { Span }
import unicode
import ../../share/characters { is_hidden, is_line_break, is_spacing, is_visible }
import ../../share/sameness { story_key }
import ./word_edges { is_whole, keycap, starts_with_word }

// As "IS", "U.S." and "G7" are.
pub fn is_in_capitals(text: Str) -> Bool {
  not text.chars.any(unicode.is_lower) and text.chars.any(unicode.is_upper)
}

// The positions of the groups that have a wording, and of those whose form of it isn't in capitals.
// `hanging` has the places in its key where a space followed a hyphen, as in "pre- and post-war".
pub data Holders { hanging: List<Size>, all: List<Size> = [], in_any_case: List<Size> = [] }

// Takes each wording, folded, to the groups that have it. A story is looked up in this, so that the
// time for a keystroke doesn't grow with the number of wordings. A key has no space after a hyphen,
// since a line break there may stand for a space or for none.
pub type Lexicon {
  groups: Map<Text, List<Holders>> = Map(),
  sizes: Set<Size> = Set(),
  longest: Size = 0,
}

pub fn Lexicon.new(groups: [List<Text>]) -> Lexicon {
  var lexicon = Lexicon {}
  for position, wordings in groups {
    for wording in wordings {
      (key, hanging) = key_of(wording)
      if key.is_empty() { continue }
      _ = lexicon.sizes.add(key.size)
      lexicon.longest = max(lexicon.longest, key.size)
      edit alike = lexicon.groups.get_or_insert(key, [])
      place = alike.find_where(it => it.hanging == hanging) else alike.size
      if place == alike.size { alike.push(Holders { hanging }) }
      edit holders = alike[place]
      if holders.all.last() != position { holders.all.push(position) }
      if holders.in_any_case.last() != position and not is_in_capitals(wording) {
        holders.in_any_case.push(position)
      }
    }
  }

  lexicon
}

fn key_of(wording: Str) -> (Text, List<Size>) {
  var key = "", hanging = List<Size>(), is_after_hyphen = false
  for word in story_key(wording).words() {
    if is_after_hyphen { hanging.push(key.size) } else if not key.is_empty() { key.add(" ") }
    key.add(word)
    is_after_hyphen = word.ends_with("-")
  }

  (key, hanging)
}

// `text` is the story's words, as they'd be on one line.
pub data Found { span: Span, text: Text, holders: read Holders }

// Each wording at a place comes once, with all the groups that have it. They may overlap, and are
// in the story's order, with the longer first of two that start together.
pub fn Lexicon.find_in(self, story: Str) -> List<Found> {
  searchable = Searchable(story)
  var found = List<Found>()
  for from, start in searchable.starts {
    for size in reverse 1..=min(@longest, searchable.folded.size - from) {
      if not @sizes.has(size) { continue }
      end = searchable.ends.get(from + size) else continue
      alike = @groups.get(searchable.folded[from..from + size]) else continue
      if not is_whole(story, start, end) { continue }
      for holders in alike {
        text = searchable.on_one_line(story, from, from + size, holders.hanging) else continue
        found.push(Found { span: Span { start, end }, text, holders })
      }
    }
  }

  found
}

// The places that have this very text, as whole words, even with a line break after a hyphen.
pub fn find_exactly(story: Str, wording: Str) -> List<Span> {
  parts = cut_after_hyphens(wording)
  var spans = List<Span>(), from = 0
  while not wording.is_empty() and story.bytes[from..].find_bytes(parts[0]) is some(offset) {
    start = from + offset
    from = start + 1
    end = story.size - (text_after(parts, story[start..]) else continue).size
    if is_whole(story, start, end) { spans.push(Span { start, end }) }
  }

  spans
}

fn cut_after_hyphens(wording: Str) -> List<Str> {
  var parts = List<Str>(), start = 0, is_after_hyphen = false
  for (at, char) in unicode.char_indices(wording) {
    if is_after_hyphen {
      parts.push(wording[start..at])
      start = at
    }

    is_after_hyphen = unicode.category(char) is :dash_punctuation
  }

  parts.push(wording[start..])
  parts
}

// This is none unless the text starts with these parts, each of which may be on a new line.
fn text_after(parts: [Str], text: Str) -> Str? {
  from text

  var rest = text
  for part in parts {
    (gap, next_line) = unicode.split_prefix_where(rest, is_spacing)
    rest = try if is_one_break(gap) {
      next_line.strip_prefix(part.trim())
    } else {
      rest.strip_prefix(part)
    }
  }

  rest
}

fn is_one_break(gap: Str) -> Bool {
  unicode.split_where(gap.replace("\r\n", "\n"), is_line_break).size == 2
}

// `starts` and `ends` take a position in `folded` to its place in the story. They have only the
// positions where a word, a gap or a punctuation mark starts or ends. Like a key, `folded` has no
// space after a hyphen, and `left_out` has those gaps.
type Searchable {
  folded: Text = "",
  starts: Map<Size, Size> = Map(),
  ends: Map<Size, Size> = Map(),
  left_out: Map<Size, Span> = Map(),
}

fn Searchable.new(story: Str) -> Searchable {
  var searchable = Searchable {}, is_after_hyphen = false
  for piece in pieces_of(story) {
    text = story[piece.start..piece.end]
    folded = fold_piece(text)
    if folded.is_empty() and not is_visible(text) { continue }
    if folded == " " and is_after_hyphen {
      searchable.left_out[searchable.folded.size] = piece
      continue
    }

    searchable.starts[searchable.folded.size] = piece.start
    searchable.folded.add(folded)
    searchable.ends[searchable.folded.size] = piece.end
    if not folded.is_empty() { is_after_hyphen = folded == "-" }
  }

  searchable
}

// The words between these positions in `folded`, or none if they aren't spaced as the wording is.
// A hanging hyphen needs a gap after it, and any other may have only a line break.
fn Searchable.on_one_line(self, story: Str, from: Size, to: Size, hanging: [Size]) -> Text? {
  if not hanging.all(place => @left_out.has(from + place)) { return none }
  var text = "", start = @starts[from]
  for position in from + 1..to {
    gap = @left_out.get(position) else continue
    if hanging.has(position - from) { continue }
    if not is_one_break(story[gap.start..gap.end]) { return none }
    text.add(story[start..gap.start])
    start = gap.end
  }

  text.add(story[start..@ends[to]])
  unicode.words(text).join(" ")
}

type PieceKind = word | gap | mark

// An invisible character, such as a soft hyphen, goes with the piece that it follows. So does the
// box that makes a keycap. A control character does so only in a gap, since it may part two words.
fn pieces_of(story: Str) -> List<Span> {
  var pieces = List<Span>(), start = 0, open = PieceKind.mark
  for (at, char) in unicode.char_indices(story) {
    if unicode.is_default_ignorable(char) or char == keycap { continue }
    if open is :gap and is_hidden(char) { continue }
    kind = if starts_with_word(story[at..]) {
      PieceKind.word
    } else if is_spacing(char) {
      :gap
    } else {
      :mark
    }

    if kind != open or kind is :mark {
      pieces.push(Span { start, end: at })
      (start, open) = (at, kind)
    }
  }

  pieces.push(Span { start, end: story.size })
  pieces
}

// A wording may run across any gap but a blank line.
fn fold_piece(piece: Str) -> Text {
  var rest = piece
  if not (rest.next_char() is some(first) and is_spacing(first)) { return story_key(piece) }
  if piece.bytes.count(byte => byte == '\n') < 2 { " " } else { "\n" }
}
