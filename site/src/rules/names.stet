// The name that signs a challenge. Its characters are counted as code points. What looks like one
// character can have any number of those, and a link has to fit in 4,000 characters.
import unicode

const most_characters = 24

pub type Name = Text where 1 <= it.char_count() <= most_characters

// The name that a text gives, which is none if it's blank or too long.
pub fn name_in(text: Str) -> Name? {
  claim (result is none) == not (1 <= unicode.trim(text).char_count() <= 24)
  claim if result is some(name) { name == unicode.trim(text) }

  Name.of(Text(unicode.trim(text)))
}

expect name_in(" Bo ") == "Bo" and name_in("\u{3000}Pam  Moss\u{a0}") == "Pam  Moss"
expect ["", "   ", "\u{3000}\t"].all(blank => name_in(blank) is none)
expect name_in("🐌".repeat(24)) is not none and name_in("a".repeat(25)) is none
