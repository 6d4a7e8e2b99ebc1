// Finds whole words in a story, whatever their case and accents, and however they're spaced.
import text_search { Span }
import unicode

// As "IS", "U.S." and "G7" are.
pub fn is_in_capitals(text: Str) -> Bool {
  not text.chars.any(unicode.is_lower) and text.chars.any(unicode.is_upper)
}

// The positions of the groups that have a wording, and of those whose form of it isn't in capitals.
pub data Holders { all: List<Size> = [], in_any_case: List<Size> = [] }

// Takes each wording, folded, to the groups that have it. A story is looked up in this, so that the
// time for a keystroke doesn't grow with the number of wordings.
pub type Lexicon { groups: Map<Text, Holders> = Map(), sizes: Set<Size> = Set(), longest: Size = 0 }

pub fn Lexicon.new(groups: [List<Text>]) -> Lexicon {
  var lexicon = Lexicon {}
  for position, wordings in groups {
    for wording in wordings {
      folded = fold(wording).words().list().join(" ")
      if folded.is_empty() { continue }
      _ = lexicon.sizes.add(folded.size)
      lexicon.longest = max(lexicon.longest, folded.size)
      edit holders = lexicon.groups.get_or_insert(folded, Holders {})
      if holders.all.last() != position { holders.all.push(position) }
      if holders.in_any_case.last() != position and not is_in_capitals(wording) {
        holders.in_any_case.push(position)
      }
    }
  }

  lexicon
}

// Each place that has a wording comes once, with all the groups that have it. They may overlap, and
// are in the story's order, with the longer first of two that start together.
pub fn Lexicon.find_in(self, story: Str) -> List<(Span, read Holders)> {
  searchable = Searchable(story)
  var found = List<(Span, read Holders)>()
  for from, start in searchable.starts {
    for size in reverse 1..=min(@longest, searchable.folded.size - from) {
      if not @sizes.has(size) { continue }
      end = searchable.ends.get(from + size) else continue
      holders = @groups.get(searchable.folded[from..from + size]) else continue
      if is_whole(story, start, end) { found.push((Span { start, end }, holders)) }
    }
  }

  found
}

// The places that have this very text, as whole words.
pub fn find_exactly(story: Str, wording: Str) -> List<Span> {
  var spans = List<Span>(), from = 0
  while not wording.is_empty() and story.bytes[from..].find_bytes(wording) is some(offset) {
    start = from + offset
    from = start + 1
    end = start + wording.size
    if is_whole(story, start, end) { spans.push(Span { start, end }) }
  }

  spans
}

// `starts` and `ends` take a position in `folded` to its place in the story. They have only the
// positions where a word, a gap or a punctuation mark starts or ends.
type Searchable {
  folded: Text = "",
  starts: Map<Size, Size> = Map(),
  ends: Map<Size, Size> = Map(),
}

fn Searchable.new(story: Str) -> Searchable {
  var searchable = Searchable {}
  for Span { start, end } in pieces_of(story) {
    searchable.starts[searchable.folded.size] = start
    searchable.folded.add(fold_piece(story[start..end]))
    searchable.ends[searchable.folded.size] = end
  }

  searchable
}

type PieceKind = word | gap | mark

// An invisible character, such as a soft hyphen, goes with the piece that it follows.
fn pieces_of(story: Str) -> List<Span> {
  var pieces = List<Span>(), start = 0, open = PieceKind.mark
  for (at, char) in unicode.char_indices(story) {
    if unicode.is_default_ignorable(char) { continue }
    kind = kind_of(char)
    if kind != open or kind is :mark {
      pieces.push(Span { start, end: at })
      (start, open) = (at, kind)
    }
  }

  pieces.push(Span { start, end: story.size })
  pieces
}

fn kind_of(char: Char) -> PieceKind {
  if unicode.is_word_char(char) { :word } else if char.is_space() { :gap } else { :mark }
}

// A wording may run across any gap but a blank line.
fn fold_piece(piece: Str) -> Text {
  var rest = piece
  if not (rest.next_char() is some(first) and first.is_space()) { return fold(piece) }
  if piece.bytes.count(byte => byte == '\n') < 2 { " " } else { "\n" }
}

fn fold(text: Str) -> Text {
  text_search.fold(unicode.split_where(text, unicode.is_default_ignorable).join(""))
}

fn is_whole(story: Str, start: Size, end: Size) -> Bool {
  var before = story[..start], after = story[end..]
  neighbors = [before.next_back(), after.next_char()]
  not neighbors.any(neighbor => neighbor is some(char) and unicode.is_word_char(char))
}
