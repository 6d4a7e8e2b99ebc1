// Finds whole words in a story, whatever their case and accents, and however they're spaced.
import text_search { Span }
import unicode

// `starts` and `ends` take a position in `folded` to its place in the story. They have only the
// positions where a word, a gap or a punctuation mark starts or ends.
pub type Searchable {
  story: Str,
  folded: Text = "",
  starts: Map<Size, Size> = Map(),
  ends: Map<Size, Size> = Map(),
}

pub fn Searchable.new(story: Str) -> Searchable {
  var searchable = Searchable { story }
  for Span { start, end } in pieces_of(story) {
    searchable.starts[searchable.folded.size] = start
    searchable.folded.add(fold_piece(story[start..end]))
    searchable.ends[searchable.folded.size] = end
  }

  searchable
}

// These may overlap.
pub fn Searchable.find_all(self, wording: Str) -> List<Span> {
  wanted = fold(wording).words().list().join(" ")
  var spans = List<Span>(), from = 0
  while not wanted.is_empty() and @folded.bytes[from..].find_bytes(wanted) is some(offset) {
    at = from + offset
    from = at + 1
    (some(start), some(end)) = (@starts.get(at), @ends.get(at + wanted.size)) else continue
    if is_whole(@story, start, end) { spans.push(Span { start, end }) }
  }

  spans
}

type PieceKind = word | gap | mark

// An invisible character, such as a soft hyphen, goes with the piece that it follows.
fn pieces_of(story: Str) -> List<Span> {
  var pieces = List<Span>(), start = 0, open = PieceKind.mark
  for (at, char) in unicode.char_indices(story) {
    if unicode.is_default_ignorable(char) { continue }
    kind = kind_of(char)
    if kind != open or kind is :mark {
      pieces.push(Span { start, end: at })
      (start, open) = (at, kind)
    }
  }

  pieces.push(Span { start, end: story.size })
  pieces
}

fn kind_of(char: Char) -> PieceKind {
  if unicode.is_word_char(char) { :word } else if char.is_space() { :gap } else { :mark }
}

// A wording may run across any gap but a blank line.
fn fold_piece(piece: Str) -> Text {
  var rest = piece
  if not (rest.next_char() is some(first) and first.is_space()) { return fold(piece) }
  if piece.bytes.count(byte => byte == '\n') < 2 { " " } else { "\n" }
}

fn fold(text: Str) -> Text {
  text_search.fold(unicode.split_where(text, unicode.is_default_ignorable).join(""))
}

fn is_whole(story: Str, start: Size, end: Size) -> Bool {
  var before = story[..start], after = story[end..]
  neighbors = [before.next_back(), after.next_char()]
  not neighbors.any(neighbor => neighbor is some(char) and unicode.is_word_char(char))
}
