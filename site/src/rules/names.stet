// The name that signs a challenge. Its characters are counted as code points. What looks like one
// character can have any number of those, and a link has to fit in 4,000 characters.
import unicode

const most_characters = 24

// A line feed would make the readings taller, and push the snail off the screen. No box holds one.
pub type Name = Text where 1 <= it.char_count() <= most_characters and not it.has('\n')

// What can be left in the box, spaces and all.
pub type TypedName = Text where it.char_count() <= most_characters

// The name that a text gives, which is none if it's blank, too long or more than one line.
pub fn name_in(text: Str) -> Name? {
  spec trimmed = unicode.trim(text)
  claim (result is none) == (not (1 <= trimmed.char_count() <= 24) or trimmed.has('\n'))
  claim if result is some(name) { name == trimmed and not name.has('\n') }

  Name.of(Text(unicode.trim(text)))
}

// What the box holds on each side of its caret.
pub data BoxText { before: Text, after: Text }

// The box held `previous`, and `added` has just been put in before its caret, over any selection.
// The text on each side of that stays, and what was added gets the room that's left.
pub fn BoxText.fitted(self, previous: Str, added: Str) -> BoxText {
  claim result.before.char_count() + result.after.char_count() <= 24
  claim if @before.char_count() + @after.char_count() <= 24 { result == self }
  claim @before.starts_with(result.before)
  claim if @after.char_count() <= 24 { result.after == @after }

  // What stood before the new text is never cut.
  claim if @before.strip_suffix(added) is some(kept)
      and kept.char_count() + @after.char_count() <= 24 {
    result.before.starts_with(kept)
  }

  if @before.char_count() + @after.char_count() <= most_characters { return self }

  // If the caret isn't at the end of what was added, all that's before it is taken to be new.
  after = @after.first_chars(most_characters)
  before = (@before.strip_suffix(added) else "").first_chars(most_characters - after.char_count())
  replaced = previous.strip_prefix(before)?.strip_suffix(after) else ""
  room = most_characters - before.char_count() - after.char_count()
  BoxText { before: before + part_that_fits(@before[before.size..], replaced, room), after }
}

// The whole letters and emoji of `added` that fit in `room` characters. It's cut by itself, since
// it could run into a letter or half a flag before it.
fn part_that_fits(added: Str, replaced: Str, room: Int) -> Str {
  claim added.starts_with(result) and result.char_count() <= max(room, 0)

  fitting = added.first_chars(room)
  whole = added[..unicode.grapheme_start(added, fitting.size)]

  // An input method may add a mark by giving its letter again, and that letter stays.
  if fitting.starts_with(replaced) and replaced.size > whole.size { replaced } else { whole }
}

expect name_in(" Bo ") == "Bo" and name_in("\u{3000}Pam  Moss\u{a0}") == "Pam  Moss"
expect ["", "   ", "\u{3000}\t"].all(blank => name_in(blank) is none)
expect name_in("🐌".repeat(24)) is not none and name_in("a".repeat(25)) is none
