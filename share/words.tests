import json { Json }

// Letters from several alphabets, with those whose capitals are irregular.
table Letter | small: Str | capital: Str {
  a          | "a"        | "A"
  i          | "i"        | "I"
  dotless_i  | "ı"        | "I"
  dotted_i   | "i"        | "İ"
  acute_e    | "é"        | "E\u{301}"
  sharp_s    | "ß"        | "SS"
  sigma      | "ς"        | "Σ"
  zhe        | "ж"        | "Ж"
  mountain   | "山"       | "山"
}

// What a keyboard, a web page or a word processor may put between two letters.
table Gap     | text: Str {
  nothing     | ""
  space       | " "
  two_spaces  | "  "
  tab         | "\t"
  no_break    | "\u{a0}"
  narrow      | "\u{202f}"
  ideographic | "\u{3000}"
  zero_width  | "\u{200b}"
  soft_hyphen | "\u{ad}"
  direction   | "\u{200e}"
  byte_order  | "\u{feff}"
}

data Typed { gap: Gap, letter: Letter, is_capital: Bool }

test "a name is the same however it's spaced or capitalized" (typed: List<Typed>, end: Gap) {
  var plain = "", other = ""
  for it in typed {
    plain.add(it.letter.small)
    other.add(it.gap.text)
    other.add(if it.is_capital { it.letter.capital } else { it.letter.small })
  }

  expect name_key("{other}{end.text}") == name_key(plain)
}

const apostrophes: [Str] = ["'", "\u{2018}", "\u{2019}", "\u{2bc}"]
const dashes: [Str] = ["-", "\u{2010}", "\u{2011}", "\u{2013}", "\u{2014}"]

type Piece = letter(Letter) | apostrophe(u8) | dash(u8)

// `shift` picks other kinds of apostrophe and dash.
fn spelled(pieces: [Piece], shift: Int) -> Text {
  texts: List<Text> = pieces.map(piece => match piece {
    :letter(letter) => letter.small
    :apostrophe(kind) => apostrophes[(shift + kind) % apostrophes.size]
    :dash(kind) => dashes[(shift + kind) % dashes.size]
  })

  texts.join("")
}

test "a name is the same whatever kinds of apostrophe and dash it has" (pieces: List<Piece>) {
  for shift in 1..5 {
    expect name_key(spelled(pieces, shift)) == name_key(spelled(pieces, 0))
  }
}

test "an apostrophe, a dash and neither make three names" {
  names = ["O{each(apostrophes)}Neil", "O{each(dashes)}Neil", "ONeil"]
  expect Set.of(names.map(name => name_key(name))).size == 3
}

test "names whose letters, accents or numbers differ stay apart" {
  names = [
    "Rosa Diaz", "Rosa Dias", "Rosa Díaz", "Rosa Diaz 2", "Rosa", "Diaz Rosa", "山田", "山本",
  ]
  expect Set.of(names.map(name => name_key(name))).size == names.size
}

test "a text is blank just when it has no letter, however it's spaced" (
  typed: List<Typed>,
  gaps: List<Gap>,
) {
  spacing = gaps.map(gap => gap.text).join("")
  letters = typed.map(it => { "{it.gap.text}{it.letter.small}" }).join("")
  text = "{spacing}{letters}{spacing}"
  expect is_blank(text) == typed.is_empty()
  expect (name_key(text) == blank_name_key) == typed.is_empty()
}

test "a character is blank just when names are compared without it" {
  for code in 0..0x1_0000 {
    for c in [Char.of(code), Char.of(0xe_0000 + code)] {
      if c is some(it) { expect is_blank("{it}") == (name_key("a{it}1") == "a1") }
    }
  }
}

fn refusal_of<T: Json + Owned>(text: Str) -> Text? {
  _ = json.decode<T>(json.encode(text)) catch e { return "{e.reason}" }
  none
}

test "a name is refused in the same words, whether it's new or edited, blank or too long" {
  message = refusal_of<SavedName>("a".repeat(101)) else panic("it's too long")
  expect refusal_of<Name>("\u{200b}") == message and refusal_of<SavedName>("\u{200b}") is none
  expect checked_name("\u{200b}") fails e and e.message == message
}
