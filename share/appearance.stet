import unicode

// Two texts have the same appearance if they differ only in ways that a reader can't see, such as
// the kind of space or hyphen, an accent that's a character of its own, or a direction mark.
pub fn appearance(text: Str) -> Text {
  visible = unicode.split_where(text, is_unseen).join("")
  spaced = unicode.words(visible).join(" ")
  unicode.nfc(spaced).replace("\u{2010}", "-").replace("\u{2011}", "-")
}

// Two texts are the same spelling if they look the same, whichever kind of apostrophe each has.
pub fn spelling_of(text: Str) -> Text { appearance(text).replace("’", "'") }

pub fn is_visible(text: Str) -> Bool {
  not unicode
    .trim_where(text, char => char.is_space() or unicode.is_default_ignorable(char))
    .is_empty()
}

// The two joiners aren't drawn themselves, but they change the letters beside them, as in Persian.
fn is_unseen(char: Char) -> Bool {
  unicode.is_default_ignorable(char) and char is not ('\u{200c}' | '\u{200d}')
}

expect appearance("\u{feff}Ilse\u{a0} Mars\u{30c}i\u{301}k\u{200e}") == "Ilse Maršík"
expect appearance("al\u{2011}Qae\u{ad}da") == "al-Qaeda"
expect appearance(each("Marsik", "maršík", "Mar šík", "Mar\u{200c}šík")) != appearance("Maršík")
