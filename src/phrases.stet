// What someone is searching for, and whether a text has it.
import ../share/sameness { appearance, search_key }

const min_characters = 3

pub type Phrase { key: Text }

// Returns none if too little was typed. Both counts matter, since "ß" is searched for as "ss", and
// a stray accent as nothing.
pub fn read_phrase(typed: Str) -> Phrase? {
  key = search_key(typed)
  characters = min(appearance(typed).char_count(), key.char_count())
  if characters < min_characters { none } else { Phrase { key } }
}

pub fn Phrase.is_in(self, text: Str) -> Bool { search_key(text).contains(@key) }
