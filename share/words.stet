// The kinds of text that people type. A form shows the message that follows each `where`. That has
// to be written out, and isn't inherited, so words.tests checks that those for a name agree.
import calls
import unicode

// For a name that's typed for something new, and any other that's about to be saved.
pub type Name = SavedName where not is_blank(it), "Enter a name of up to 100 characters."

// For a name that's stored, shown, or put in a form to be edited. It may be blank, since an earlier
// build saved names that are all invisible, and that data still has to open.
pub type SavedName = Text
  where not unicode.trim(it).is_empty() and it.char_count() <= 100,
    "Enter a name of up to 100 characters."

// A form that edits a name sends back a SavedName, which has to pass this before it's saved.
pub fn checked_name(edited: SavedName, field: Str? = none) -> Name {
  Name.of(edited) else fail calls.invalid("Enter a name of up to 100 characters.", field)
}

// For what a registrar has to write to explain a decision. It's stored as a plain Text, since an
// earlier build saved blank ones too.
pub type Reason = Text
  where not is_blank(it) and it.char_count() <= 1_000, "Explain in up to 1,000 characters."

// For what a group may write on its claim, or leave blank.
pub type Note = Text where it.char_count() <= 1_000, "Keep the note to 1,000 characters."

fn is_unseen(c: Char) -> Bool { c.is_space() or unicode.is_default_ignorable(c) }

// Whether it has nothing but spacing and invisible characters.
pub fn is_blank(text: Str) -> Bool {
  claim if text.is_empty() { result }

  unicode.trim_where(text, is_unseen).is_empty()
}

// Two names are the same if they differ only in case, in the kind of apostrophe or dash, or in
// spacing, including what can't be seen.
pub fn name_key(name: Str) -> Text {
  visible = unicode.split_where(name, is_unseen).join("")

  // Turkish pairs ı with I, and i with İ. Unicode's rules don't, and turn İ into an i and a dot.
  var key = unicode.name_key(visible).replace("ı", "i").replace("i\u{307}", "i")
  for apostrophe in ["\u{2018}", "\u{2019}", "\u{2bc}"] { key = key.replace(apostrophe, "'") }
  for dash in ["\u{2010}", "\u{2011}", "\u{2013}", "\u{2014}"] { key = key.replace(dash, "-") }
  key
}

// A key leaves out all that can't be seen, so every blank name has this one.
pub const blank_name_key = ""
