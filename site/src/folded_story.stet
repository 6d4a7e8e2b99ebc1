// A story in the shape of the lexicon's keys, with a way back to its own words.
import text_search { Span }
import unicode
import ../../share/characters { is_hidden, is_spacing, is_visible }
import ../../share/sameness { story_key }
import ./line_breaks { folded_hyphen, is_blank_line, is_wrap }
import ./word_edges { keycap, starts_with_word }

// "Ties to Al-\n  Qaéda" has the `keys` "ties to al-qaeda". The maps go from a position in `keys`
// to a place in the story. `starts` and `ends` have the edges of each word, gap and punctuation
// mark, and `left_out` has the gaps that followed a hyphen.
pub type FoldedStory {
  story: Str,
  pub readonly keys: Text = "",
  pub readonly starts: Map<Size, Size> = Map(),
  pub readonly ends: Map<Size, Size> = Map(),
  left_out: Map<Size, Span> = Map(),
}

pub fn FoldedStory.new(story: Str) -> FoldedStory {
  var folded = FoldedStory { story }, is_after_hyphen = false
  for piece in pieces_of(story) {
    text = story[piece.start..piece.end]
    key = key_of_piece(text)
    if key.is_empty() and not is_visible(text) { continue }
    if key == " " and is_after_hyphen {
      folded.left_out[folded.keys.size] = piece
      continue
    }

    folded.starts[folded.keys.size] = piece.start
    folded.keys.add(key)
    folded.ends[folded.keys.size] = piece.end
    if not key.is_empty() { is_after_hyphen = key == folded_hyphen }
  }

  folded
}

// The story's words between these positions in `keys`, or none if they aren't spaced as a form with
// these hanging hyphens is. Each of those needs a gap after it, and any other may only be wrapped.
pub fn FoldedStory.on_one_line(self, from: Size, to: Size, hanging: [Size]) -> Text? {
  if not hanging.all(place => @left_out.has(from + place)) { return none }
  var text = "", start = @starts[from]
  for position in from + 1..to {
    gap = @left_out.get(position) else continue
    if hanging.has(position - from) { continue }
    if not is_wrap(@story[gap.start..gap.end]) { return none }
    text.add(@story[start..gap.start])
    start = gap.end
  }

  text.add(@story[start..@ends[to]])
  unicode.words(text).join(" ")
}

type PieceKind = word | gap | mark

// An invisible character, such as a soft hyphen, goes with the piece that it follows. So does the
// box that makes a keycap. A control character does so only in a gap, since it may part two words.
fn pieces_of(story: Str) -> List<Span> {
  var pieces = List<Span>(), start = 0, open = PieceKind.mark
  for (at, char) in unicode.char_indices(story) {
    if unicode.is_default_ignorable(char) or char == keycap { continue }
    if open is :gap and is_hidden(char) { continue }
    kind = if starts_with_word(story[at..]) {
      PieceKind.word
    } else if is_spacing(char) {
      :gap
    } else {
      :mark
    }

    if kind != open or kind is :mark {
      pieces.push(Span { start, end: at })
      (start, open) = (at, kind)
    }
  }

  pieces.push(Span { start, end: story.size })
  pieces
}

// No form's key has a "\n", so none is found across a blank line.
fn key_of_piece(piece: Str) -> Text {
  var rest = piece
  if not (rest.next_char() is some(first) and is_spacing(first)) { return story_key(piece) }
  if is_blank_line(piece) { "\n" } else { " " }
}
