// The kinds of text that people type. A form shows the message that follows each `where`.
import unicode

pub type Name = Text
  where not unicode.trim(it).is_empty() and it.char_count() <= 100,
    "Enter a name of up to 100 characters."

pub type Reason = Text
  where not unicode.trim(it).is_empty() and it.char_count() <= 1_000,
    "Explain in up to 1,000 characters."

pub type Note = Text where it.char_count() <= 1_000, "Keep the note to 1,000 characters."

// Two names are the same if they differ only in case or spacing.
pub fn name_key(name: Str) -> Text {
  unicode.name_key(name).split(' ').list().filter(word => not word.is_empty()).join(" ")
}
