// Where a story may be wrapped in the middle of a form. A gap is a run of spacing in the story, and
// the two questions about one count line breaks differently, since they guard against different
// mistakes.
import unicode
import ../../share/characters { is_line_break }

// Between words, any gap stands for a space, unless it's a blank line. Taking one for a blank line
// would hide a form, so this counts only "\n", which is how a text box ends a line.
pub fn is_blank_line(gap: Str) -> Bool { gap.bytes.count(byte => byte == '\n') >= 2 }

// After a hyphen, a gap may stand for nothing at all, as in "al-" and "Qaeda" on two lines. That
// would join words that were meant to be apart, so it takes exactly one break, of any kind.
pub fn is_wrap(gap: Str) -> Bool {
  unicode.split_where(gap.replace("\r\n", "\n"), is_line_break).size == 2
}

// The lexicon sees only a story's keys, in which the usual hyphens and dashes are all this one.
pub const folded_hyphen = "-"

// The exact search sees the very characters, so it knows the rare dashes too, such as Hebrew's.
pub fn is_dash(char: Char) -> Bool { unicode.category(char) is :dash_punctuation }
