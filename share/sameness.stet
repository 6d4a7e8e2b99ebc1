// When two texts are the same. There are six answers, and each is a function that gives equal
// results for texts that it takes as one. To choose, go by what's being compared:
//
//   appearance       Two wordings, as for "Objected before" or a lapse that changes nothing.
//   spelling_of      A spelling on a list, or words in a story, with a wording or another spelling.
//   name_key         Two terms' names, two people's, or a wording with another term's list.
//   strict_name_key  Two terms whose saved names already have one `name_key`.
//   search_key       What was typed with guidance or a remark, for "Mentioned in".
//   story_key        Words in a story with a form, to find what Check copy then has to judge.
//
// All six ignore soft hyphens and direction marks. An x says what else each one ignores, and
// sameness.tests tries every cell.
//
//                                    appearance  spelling  name  strict  search  story
//   control characters                   x          x       x              x       x
//   zero-width joiners                                      x      x               x
//   the kind and number of spaces        x          x       x      x       x
//   the braille blank, for a space       x          x       x              x       x
//   how a Korean syllable is encoded     x          x       x      x       x
//   hyphens that look alike              x          x       x              x       x
//   ' or ’                                          x       x              x       x
//   other kinds of quote or dash                            x              x       x
//   capitals                                                x      x       x       x
//   i or ı                                                  x              x       x
//   accents                                                                x       x
//
// The table on Wordings and the terms that the form offers use Stet's own `text_search` instead.
import text_search
import unicode
import ./characters { is_hidden, with_real_spaces, without_hidden }
import ./tidying { tidy }

// This ignores only what a reader can't see.
pub fn appearance(text: Str) -> Text {
  visible = with_real_spaces(unicode.split_where(text, is_unseen).join(""))
  spaced = unicode.words(visible).join(" ")
  unicode.nfc(spaced).replace("\u{2010}", "-").replace("\u{2011}", "-")
}

// The two joiners aren't drawn themselves, but they change the letters beside them, as in Persian.
fn is_unseen(char: Char) -> Bool { is_hidden(char) and char is not ('\u{200c}' | '\u{200d}') }

pub fn spelling_of(text: Str) -> Text { appearance(text).replace("’", "'") }

// A phone or a word processor may swap one kind of quote or dash for another, so this ignores the
// kind. Turkish pairs i with İ and ı with I, so all four are one letter. The indexes in
// src/state.stet have these keys.
pub fn name_key(name: Str) -> Text {
  var key = ""
  for char in unicode.name_key(tidy(without_hidden(name))).chars { key.push_char(plain_mark(char)) }

  // In small letters, İ is an i with a dot of its own.
  unicode.nfc(key.replace("ı", "i").replace("i\u{307}", "i"))
}

table plain_mark(char: Char) -> Char {
  '‘' or '’'                             => '\''
  '“' or '”'                             => '"'
  '\u{2010}' or '\u{2011}' or '–' or '—' => '-'
  else                                   => char
}

// This is how the first release compared names. A unique index has these keys, so if it made any
// more names one, a server might not start on saved data. That's why it goes by Unicode alone, and
// not by characters.stet.
pub fn strict_name_key(name: Str) -> Text {
  shown = unicode.split_where(name, unicode.is_default_ignorable).join("")
  unicode.name_key(unicode.words(shown).join(" "))
}

// Folding a stray accent away leaves the spaces that were around it, so they're tidied again.
pub fn search_key(text: Str) -> Text {
  folded = text_search.fold(appearance(text))
  if folded.contains("  ") { folded.words().list().join(" ") } else { folded.trim() }
}

// This doesn't tidy the spacing, since Check copy has its own rules for what's between words.
pub fn story_key(text: Str) -> Text { text_search.fold(with_real_spaces(without_hidden(text))) }
