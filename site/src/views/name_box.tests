import test_tabs { BrowserTab, css, open_tab }
import ../helpers { copied_address, gap, offer, open_chart, open_title, sail_to_chart }

with test_tabs

const box = "Your name"

// What the title says in another browser.
fn offer_at(address: Str) -> Text {
  reader = open_tab(address, browser: "reader")
  said = offer(reader).join("")
  reader.close()
  said
}

fn challenge_as(tab: BrowserTab, name: Str) -> Text {
  tab.type(box, name)
  tab.click("Challenge a friend")
  offer_at(copied_address(tab))
}

test "the box starts empty, and a link has what's in it, without spaces at either end" {
  set_time_limit(2m)
  tab = open_chart(:three_late_holds)
  expect tab.value(box) == "" and tab.is_focused(css("h1"))
  tab.click("Challenge a friend")
  expect offer_at(copied_address(tab)) == "A friend challenges you to beat 5.0 km on Sea 7."
  for (typed, name) in [
    ("   ", "A friend"),
    (" Bo ", "Bo"),
    ("Zoë & 海 #1 🐌", "Zoë & 海 #1 🐌"),
    ("<b>Al</b>", "<b>Al</b>"),
    ("🐌".repeat(24), "🐌".repeat(24)),
  ] {
    expect challenge_as(tab, typed) == "{name} challenges you to beat 5.0 km on Sea 7."
  }
}

test "two friends trade challenges, and each keeps their own name" {
  set_time_limit(4m)
  ann = open_chart(:three_late_holds)
  expect challenge_as(ann, "Ann") == "Ann challenges you to beat 5.0 km on Sea 7."

  pam = open_title(copied_address(ann), browser: "pam")
  sail_to_chart(pam, :one_early_hold)
  expect pam.texts(css(".rival-label")) == ["Ann, 5.0 km"] and pam.value(box) == ""
  pam.focus(box)
  for key in ["P", "a", "m", "space", "M", "o", "s", "s", "enter"] { pam.press(key) }
  expect pam.value(box) == "Pam Moss" and pam.is_visible("Link copied. Send it to a friend.")
  answer = copied_address(pam)
  pam.click("Sail again")
  expect pam.attribute("Mute", "aria-pressed") == "false" and gap(pam)[1] == "vs. Ann"
  pam.close()

  ann.visit(answer)
  expect offer(ann) == ["Pam Moss challenges you to beat 3.3 km on Sea 7."]
  sail_to_chart(ann, :idle)
  expect ann.value(box) == "Ann"
  ann.visit("/?sea=7")
  ann.click("Set sail")
  expect gap(ann) == ["Level", "vs. best"]
}

test "no key that's typed in the box mutes the game or sets sail" {
  set_time_limit(2m)
  tab = open_chart(:idle)
  tab.focus(box)
  for key in ["m", "space", "p", "escape", "enter"] { tab.press(key) }
  expect tab.value(box) == "m p" and tab.is_focused(box)
  tab.click("Sail again")
  expect tab.attribute("Mute", "aria-pressed") == "false"
}

test "the box is remembered as it was left, even if that's empty, without a link being copied" {
  set_time_limit(3m)
  tab = open_chart(:idle)
  tab.type(box, " Ann")
  tab.reload()
  sail_to_chart(tab, :idle)
  expect tab.value(box) == " Ann" and tab.is_focused(css("h1"))
  expect tab.texts(css(".rival-label")) == ["Your previous best, 2.4 km"]
  tab.type(box, "")
  tab.reload()
  sail_to_chart(tab, :idle)
  expect tab.value(box) == ""
}

test "a name that can't be saved still goes in the link" {
  set_time_limit(2m)
  tab = open_chart(:idle)
  tab.type(box, "Ann")
  tab.set_storage_full(true)
  expect challenge_as(tab, "Bo").starts_with("Bo challenges") and tab.value(box) == "Bo"
  expect challenge_as(tab, "Bo Peep").starts_with("Bo Peep challenges")
  expect tab.stored(:local, "bubble-raft-name") != `"Bo Peep"`
}

test "a saved name that's damaged or too long leaves the box empty" {
  set_time_limit(2m)
  tab = open_title("/?sea=7")
  tab.store(:local, "bubble-raft-name", each("not json", "\"{"a".repeat(25)}\""))
  tab.reload()
  sail_to_chart(tab, :idle)
  expect tab.value(box) == ""
  expect challenge_as(tab, "Bo").starts_with("Bo challenges")
}

test "a full box takes no more, and keeps its caret and the rest of the name" {
  set_time_limit(2m)
  tab = open_chart(:idle)
  tab.type(box, "🐌bcdefghijklmnopqrstuvwxyz")
  expect tab.value(box) == "🐌bcdefghijklmnopqrstuvwx"
  for key in ["home", "right", "right", "1", "backspace", "2", "3"] { tab.press(key) }
  expect tab.value(box) == "🐌2cdefghijklmnopqrstuvwx"
  tab.type(box, "")
  tab.paste(box, "海".repeat(10_000))
  expect tab.value(box) == "海".repeat(24)
  tab.resize(320, 568)
  expect not tab.overflows_horizontally(css(".chart")) and tab.bounding_box(box).width > 150.0
}

test "a paste in front of an emoji that begins the same way goes in whole, or not at all" {
  set_time_limit(2m)
  tab = open_chart(:idle)
  for (held, pasted, added) in [
    ("🇺🇸 Alexandra Richardson", "🇺🇦", ""),
    ("👍 Alexandria Richardson", "👍🏽", ""),
    ("👍 Alexandria Richardson", "🐌🐌", "🐌"),
    ("🇺🇸 Alexandra Richardso", "🇺🇦", "🇺🇦"),
  ] {
    tab.type(box, held)
    tab.press("home")
    tab.paste(box, pasted)
    expect tab.value(box) == added + held
  }

  // Only the browser knows that these marks replace the last letter, and aren't part of the others.
  tab.type(box, "e".repeat(24))
  tab.press("shift+left")
  tab.paste(box, "\u{308}\u{301}")
  expect tab.value(box) == "e".repeat(23)
}

test "with two charts open, a link has the name that its own box shows" {
  set_time_limit(3m)
  (one, other) = (open_chart(:idle), open_chart(:idle))
  one.type(box, "Ann")
  expect challenge_as(other, "Bo").starts_with("Bo challenges")
  one.click("Challenge a friend")
  expect one.value(box) == "Bo" and offer_at(copied_address(one)).starts_with("Bo challenges")
}
