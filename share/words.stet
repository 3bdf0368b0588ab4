// The kinds of text that people enter. A form shows the message that follows each `where`.
import unicode

pub type Name = Text
  where not unicode.trim(it).is_empty() and it.char_count() <= 60,
    "Enter a name of up to 60 characters."

pub type Note = Text where it.char_count() <= 500, "Keep this to 500 characters."

// Two names are the same if they differ only in capitals or spacing.
pub fn name_key(name: Str) -> Text { unicode.name_key(name).words().list().join(" ") }
