// The name that signs a challenge. Its characters are counted as code points. What looks like one
// character can have any number of those, and a link has to fit in 4,000 characters.
import unicode

const most_characters = 24

// A line feed would make the readings taller, and push the snail off the screen. No box holds one.
pub type Name = Text where 1 <= it.char_count() <= most_characters and not it.has('\n')

// What can be left in the box, spaces and all.
pub type TypedName = Text where it.char_count() <= most_characters

// The name that a text gives, which is none if it's blank, too long or more than one line.
pub fn name_in(text: Str) -> Name? {
  spec trimmed = unicode.trim(text)
  claim (result is none) == (not (1 <= trimmed.char_count() <= 24) or trimmed.has('\n'))
  claim if result is some(name) { name == trimmed and not name.has('\n') }

  Name.of(Text(unicode.trim(text)))
}

// What the box holds on each side of its caret.
pub data Entry { before: Text, after: Text }

// The box held `previous`, and `added` has just been put in before its caret, over any selection.
// That's cut to the whole letters and emoji that fit.
pub fn Entry.fitted(self, previous: Str, added: Str) -> Entry {
  claim result.before.char_count() + result.after.char_count() <= 24
  claim if @before.char_count() + @after.char_count() <= 24 { result == self }
  claim @before.starts_with(result.before)
  claim if @after.char_count() <= 24 { result.after == @after }

  // What stood before the new text is never cut.
  claim if @before.strip_suffix(added) is some(kept)
      and kept.char_count() + @after.char_count() <= 24 {
    result.before.starts_with(kept)
  }

  after = @after.first_chars(most_characters)
  room = most_characters - after.char_count()
  most = @before.first_chars(room)
  if most.size == @before.size { return Entry { before: most, after } }

  // The new text is cut by itself, since it could run into a letter or half a flag before it.
  start = (@before.strip_suffix(added) else "").first_chars(room).size
  cut = start + unicode.grapheme_start(@before[start..], most.size - start)

  // An input method may add a mark by giving its letter again, and that letter stays.
  stood = previous.strip_suffix(after) else ""
  end = if most.starts_with(stood) { max(cut, stood.size) } else { cut }
  Entry { before: most[..end], after }
}

expect name_in(" Bo ") == "Bo" and name_in("\u{3000}Pam  Moss\u{a0}") == "Pam  Moss"
expect ["", "   ", "\u{3000}\t"].all(blank => name_in(blank) is none)
expect name_in("🐌".repeat(24)) is not none and name_in("a".repeat(25)) is none
