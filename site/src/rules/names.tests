// What the box keeps when `added` is put between two parts of what it holds, over any selection.
fn after_adding(start: Str, added: Str, end: Str = "", selected: Str = "") -> Text {
  box = BoxText { before: start + added, after: end }.fitted(start + selected + end, added)
  box.before + box.after
}

test "the box takes 24 characters of any size" {
  letter = each("a", "ë", "海", "🐌")
  expect after_adding("", letter.repeat(24)) == letter.repeat(24)
  expect after_adding("", letter.repeat(25)) == letter.repeat(24)
}

test "an emoji or a letter with its marks goes in whole, or not at all" {
  (whole, size) = each(("👨‍👩‍👧", 5), ("🇳🇿", 2), ("👍🏽", 2), ("e\u{308}", 2), ("कि", 2))
  (roomy, tight) = ("a".repeat(24 - size), "a".repeat(25 - size))
  expect after_adding(roomy, whole + "z") == roomy + whole
  expect after_adding(tight, whole + "z") == tight
}

test "a mark that's typed into a full box leaves its last letter" {
  expect after_adding("क".repeat(24), "\u{93f}") == "क".repeat(24)
  expect after_adding("क".repeat(23), "कि", selected: "क") == "क".repeat(24)
}

// Each is one letter, emoji or run of marks, and several begin with the same code points.
const wholes: List<Text> = [
  "e",
  "e\u{308}",
  "\u{308}\u{301}",
  "कि",
  "🇺🇸",
  "🇺🇦",
  "👍",
  "👍🏽",
  "👨",
  "👨‍👩‍👧",
  "👨‍👩‍👦‍👦",
]

test "just what fits whole of a paste goes in, whatever it's put beside or over" {
  (start, other) = (each("", "e", "🇺", "🇺🇸"), wholes[each(0..wholes.size)])
  selected = each("", other, other + "z")
  for room in selected.char_count()..=10 {
    end = other.pad_end(24 - room - start.char_count(), fill: 'z')
    for whole in wholes {
      fitting = [whole + "!", whole].first_where(it => it.char_count() <= room) else ""
      kept = after_adding(start, whole + "!", end: end, selected: selected)

      // If the paste only goes on from what's selected and doesn't fit, the box stays as it was.
      is_as_it_was = fitting == "" and whole.starts_with(selected)
      expect kept == start + (if is_as_it_was { selected } else { fitting }) + end
    }
  }
}

test "what's added loses its own end, and never what was there" (
  one: Text,
  added: Text,
  other: Text,
) {
  (start, end) = (one.first_chars(14), other.first_chars(10))
  kept = after_adding(start, added, end: end)
  middle = kept.strip_prefix(start)?.strip_suffix(end) else panic("{kept} lost something")
  expect added.starts_with(middle) and kept.char_count() <= 24
}
