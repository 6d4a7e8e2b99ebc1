// What someone is searching for, and whether a text has it.
import text_search
import ../share/appearance { appearance }

const min_characters = 3

pub type Phrase { plain: Text }

// Returns none if too little was typed. Both counts matter, since "ß" is searched for as "ss", and
// a stray accent as nothing.
pub fn read_phrase(typed: Str) -> Phrase? {
  plain = plain_form(typed)
  characters = min(appearance(typed).char_count(), plain.char_count())
  if characters < min_characters { none } else { Phrase { plain } }
}

pub fn Phrase.is_in(self, text: Str) -> Bool { plain_form(text).contains(@plain) }

// This has no capitals, accents or hidden characters, and one space between words. Folding a stray
// accent away leaves the spaces that were around it.
fn plain_form(text: Str) -> Text {
  folded = text_search.fold(appearance(text))
  if folded.contains("  ") { folded.words().list().join(" ") } else { folded.trim() }
}
