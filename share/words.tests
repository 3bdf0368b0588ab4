// These draw a name, and then ways to type it that a reader would take for the same.

// Vietnamese has two customs for which vowel takes the tone mark, and both are in use.
table Word | usual: Str | other: Str {
  fire     | "hỏa"      | "hoả"
  harmony  | "hòa"      | "hoà"
  flower   | "hoa"      | "hoa"
  water    | "thủy"     | "thuỷ"
  jade     | "thúy"     | "thuý"
  strong   | "khỏe"     | "khoẻ"
  painting | "họa"      | "hoạ"
  crackle  | "rạn"      | "rạn"
  snake    | "rắn"      | "rắn"
  stone    | "đá"       | "\u{f0}á"
  skin     | "da"       | "da"
  banyan   | "đa"       | "\u{f0}a"
}

table Gap  | text: Str {
  plain    | " "
  double   | "  "
  no_break | "\u{a0}"
  narrow   | "\u{202f}"
  line     | "\n"
  braille  | "\u{2800}"
  padded   | " \u{200b} "
}

table Stowaway | text: Str {
  nothing      | ""
  zero_width   | "\u{200b}"
  soft_hyphen  | "\u{ad}"
  direction    | "\u{200e}"
  control      | "\u{1}"
}

// `stowaway` follows each character.
data Typing {
  is_usual: Bool,
  is_in_capitals: Bool,
  has_loose_marks: Bool,
  gap: Gap,
  stowaway: Stowaway,
}

fn Typing.apply(self, words: [Word]) -> Text {
  var name = words.map(word => if @is_usual { word.usual } else { word.other }).join(@gap.text)
  if @is_in_capitals { name = unicode.upper(name) }
  if @has_loose_marks { name = unicode.nfd(name) }
  var typed = ""
  for character in name.chars { typed.add("{character}{@stowaway.text}") }
  typed
}

test "a name is the same however it's typed" (words: List<Word>, one: Typing, other: Typing) {
  expect name_key(one.apply(words)) == name_key(other.apply(words))
}

test "a different word makes a different name" (one: Typing, other: Typing) {
  for first in Word.all {
    for second in Word.all {
      is_same = name_key(one.apply([first, :skin])) == name_key(other.apply([second, :skin]))
      expect is_same == (first == second)
    }
  }
}

// Whatever takes up room and draws nothing.
fn blanks() -> List<Char> {
  spaces =
    List.filled_by(0x3001, code => Char.of(code)).filter_map(it => it).filter(it => it.is_space())
  spaces + ['\u{2800}']
}

test "any blank is a space wherever it stands, and blanks alone are no name" (typing: Typing) {
  (first, second) = (typing.apply([:stone]), typing.apply([:jade]))
  for character in blanks() {
    blank = "{character}{typing.stowaway.text}"
    expect name_key(blank) == "" and name_key("{blank}{typing.gap.text}{blank}") == ""
    expect name_key("{blank}{first}{blank}{second}{blank}") == name_key("đá thúy")
    expect name_key("{first}{blank}{second}") != name_key("{first}{second}")
  }
}

// A tone mark belongs to its syllable, and a space divides words.
expect name_key("résume") != name_key("resumé")
expect name_key("hòa an") != name_key("hoa àn")
expect name_key("Men 1 2") != name_key("Men 12")
