// What people may type. A form shows the message that follows each `where`.
import unicode
import ../share/appearance { is_hidden, is_visible }
import ../share/tidying { tidy }

pub type TermName = Text
  where not unicode.trim(it).is_empty() and it.char_count() <= 100,
    "Name the term in up to 100 characters."

pub type Wording = Text
  where not unicode.trim(it).is_empty() and it.char_count() <= 160,
    "Enter a wording of up to 160 characters."

pub type Guidance = Text where it.char_count() <= 500, "Keep the guidance to 500 characters."

pub type RemarkText = Text
  where not unicode.trim(it).is_empty() and it.char_count() <= 1_000,
    "Write something, in up to 1,000 characters."

// What's sent has to show something too. The saved types can't ask for that, or a server wouldn't
// start on a blank that an earlier release had let in.
pub type NewTermName = TermName where is_visible(it), "Name the term in up to 100 characters."
pub type NewWording = Wording where is_visible(it), "Enter a wording of up to 160 characters."
pub type NewRemark = RemarkText where is_visible(it), "Write something, in up to 1,000 characters."

// Two names count as one if they have the same key. A phone or a word processor may swap one kind
// of quote or dash for another, so this ignores the kind. Turkish pairs i with İ and ı with I, so
// all four are one letter.
pub fn name_key(name: Str) -> Text {
  shown = tidy(unicode.split_where(name, is_hidden).join(""))
  var key = ""
  for char in unicode.name_key(shown).chars { key.push_char(plain_mark(char)) }

  // In small letters, İ is an i with a dot of its own.
  unicode.nfc(key.replace("ı", "i").replace("i\u{307}", "i"))
}

table plain_mark(char: Char) -> Char {
  '‘' or '’'                             => '\''
  '“' or '”'                             => '"'
  '\u{2010}' or '\u{2011}' or '–' or '—' => '-'
  else                                   => char
}

// This is the same for two names that differ only in what Unicode calls case, spacing or ignorable.
// A unique index has it, so if it made any more names one, a server might not start on saved data.
pub fn spelling_key(name: Str) -> Text {
  shown = unicode.split_where(name, unicode.is_default_ignorable).join("")
  unicode.name_key(unicode.words(shown).join(" "))
}
