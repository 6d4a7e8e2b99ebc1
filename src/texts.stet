// What people may type. A form shows the message that follows each `where`.
import unicode
import ../share/characters { is_visible }

pub type TermName = Text
  where not unicode.trim(it).is_empty() and it.char_count() <= 100,
    "Name the term in up to 100 characters."

pub type Wording = Text
  where not unicode.trim(it).is_empty() and it.char_count() <= 160,
    "Enter a wording of up to 160 characters."

pub type Guidance = Text where it.char_count() <= 500, "Keep the guidance to 500 characters."

pub type RemarkText = Text
  where not unicode.trim(it).is_empty() and it.char_count() <= 1_000,
    "Write something, in up to 1,000 characters."

// What's sent has to show something too. The saved types can't ask for that, or a server wouldn't
// start on a blank that an earlier release had let in.
pub type NewTermName = TermName where is_visible(it), "Name the term in up to 100 characters."
pub type NewWording = Wording where is_visible(it), "Enter a wording of up to 160 characters."
pub type NewRemark = RemarkText where is_visible(it), "Write something, in up to 1,000 characters."
