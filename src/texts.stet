// What people may type. A form shows the message that follows each `where`.

pub type Wording = Text
  where not it.is_blank() and it.char_count() <= 160, "Enter a wording of up to 160 characters."

pub type Guidance = Text where it.char_count() <= 500, "Keep the guidance to 500 characters."
