// The kinds of text that people enter. A form shows the message that follows each `where`.
import unicode

pub type Name = Text
  where not unicode.trim(it).is_empty() and it.char_count() <= 60,
    "Enter a name of up to 60 characters."

// The server says the same of a name that only looks blank. A `where` can't take a constant.
pub const blank_name_message = "Enter a name of up to 60 characters."

pub type Note = Text where it.char_count() <= 500, "Keep this to 500 characters."

// Two names are the same if they differ only in capitals, spacing, invisible characters or which
// vowel takes a tone mark. This is empty for a name that shows nothing.
pub fn name_key(name: Str) -> Text {
  visible = unicode.split_where(name, is_invisible).join("")

  // The blank Braille character draws as a space, though Unicode doesn't count it as one.
  spaced = visible.replace("\u{2800}", " ")

  // In capitals the Icelandic ð looks just like đ, and older Vietnamese text has it in its place.
  folded = unicode.name_key(spaced).replace("ð", "đ")
  unicode.words(folded).map(with_tones_after_vowels).join(" ")
}

fn is_invisible(character: Char) -> Bool {
  unicode.is_default_ignorable(character)
    or (unicode.category(character) is :control and not character.is_space())
}

// Moves each tone mark to the end of its run of vowels, so that hỏa and hoả come out the same.
fn with_tones_after_vowels(word: Str) -> Text {
  var spelled = "", tones = ""
  for character in unicode.nfd(word).chars {
    match character {
      // The five tones.
      '\u{300}' | '\u{301}' | '\u{303}' | '\u{309}' | '\u{323}' => tones.push_char(character)

      // The vowels, and the marks that make â, ă and ơ of them.
      'a' | 'e' | 'i' | 'o' | 'u' | 'y' | '\u{302}' | '\u{306}' | '\u{31b}' =>
        spelled.push_char(character)
      else => {
        spelled.add("{tones}{character}")
        tones.clear()
      }
    }
  }

  spelled + tones
}
