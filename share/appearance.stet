import unicode

// Two texts have the same appearance if they differ only in ways that a reader can't see, such as
// the kind of space or hyphen, an accent that's a character of its own, or a direction mark.
pub fn appearance(text: Str) -> Text {
  visible = unicode.split_where(text, is_unseen).join("").replace("\u{2800}", " ")
  spaced = unicode.words(visible).join(" ")
  unicode.nfc(spaced).replace("\u{2010}", "-").replace("\u{2011}", "-")
}

// Two texts are the same spelling if they look the same, whichever kind of apostrophe each has.
pub fn spelling_of(text: Str) -> Text { appearance(text).replace("’", "'") }

pub fn is_visible(text: Str) -> Bool {
  not unicode.trim_where(text, char => is_spacing(char) or is_hidden(char)).is_empty()
}

// Unicode calls the braille blank a symbol, but it looks like a space.
pub fn is_spacing(char: Char) -> Bool { char.is_space() or char == '\u{2800}' }

pub fn is_hidden(char: Char) -> Bool {
  is_control = char is '\u{0}'..='\u{1f}' | '\u{7f}'..='\u{9f}'
  if is_control { not char.is_space() } else { unicode.is_default_ignorable(char) }
}

// The two joiners aren't drawn themselves, but they change the letters beside them, as in Persian.
fn is_unseen(char: Char) -> Bool { is_hidden(char) and char is not ('\u{200c}' | '\u{200d}') }

expect appearance("\u{feff}Ilse\u{a0} Mars\u{30c}i\u{301}k\u{200e}") == "Ilse Maršík"
expect appearance("al\u{2011}Qae\u{ad}da") == "al-Qaeda"
expect appearance(each("Marsik", "maršík", "Mar šík", "Mar\u{200c}šík")) != appearance("Maršík")
