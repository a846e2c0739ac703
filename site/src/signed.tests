// What someone sees who opens a link that has a name.
import test_tabs { BrowserTab, css, open_tab, wait }
import unicode
import ./helpers {
  address_of, copied_address, gap, offer, open_chart, open_title, play, play_to_chart, verdict,
}
import ./rules/recording { Recording }
import ./rules/sailors { Script }

with test_tabs

fn address_from(name: Str) -> Text {
  address_of(Recording(Script.three_late_holds.sail()), name: name)
}

test "a friend's name is on the title, the gap and the chart, for as long as the challenge lasts" {
  set_time_limit(2m)
  tab = open_title(address_from("Ann"))
  expect offer(tab) == ["Ann challenges you to beat 5.0 km on Sea 7."]
  tab.click("Set sail")
  play(tab, :one_early_hold, 0, 43_000)
  expect gap(tab) == ["0.9 km behind", "vs. Ann"]
  play_to_chart(tab, :one_early_hold, from_ms: 43_000)
  expect verdict(tab) == ["You lost by 1.7 km.", "Ann, 5.0 km"]
  tab.click("Sail again")
  expect gap(tab) == ["Level", "vs. Ann"]
  tab.reload()
  expect offer(tab) == ["Ann challenges you to beat 5.0 km on Sea 7."]
  tab.click("Sea 7 3.3 km")
  expect offer(tab) == []
  tab.click("Set sail")
  expect gap(tab) == ["Level", "vs. best"]
}

const idle_from_ann =
  "/?sea=7&challenge=AAeHAADAYk4ABoM3BJfBDif8F09KE38yAlX3IWAIAAsNjaXsAQABWlD4lYAU"
    + "DzCdYAqYAWCrxbIk1oASbbZRZUxwQW5u0UdFXA"

test "a signed link is written just as it always has been" {
  set_time_limit(2m)
  tab = open_chart(:idle)
  tab.type("Your name", "Ann")
  tab.click("Challenge a friend")
  expect copied_address(tab) == idle_from_ann
}

test "a signed link that has already been sent is still raced" {
  set_time_limit(2m)
  tab = open_title(idle_from_ann)
  tab.click("Set sail")
  play(tab, :three_late_holds, 0, 30_000)
  expect gap(tab) == ["0.4 km ahead", "vs. Ann"]
  play_to_chart(tab, :three_late_holds, from_ms: 30_000)
  expect verdict(tab) == ["You won by 2.6 km.", "Ann, 2.4 km"]
}

test "a name is only shown as plain text" {
  set_time_limit(2m)
  tab = open_title(address_from("<b>Al</b>&amp;"))
  expect offer(tab) == ["<b>Al</b>&amp; challenges you to beat 5.0 km on Sea 7."]
  expect tab.texts(css(".challenge b")) == ["5.0 km"]
  tab.click("Set sail")
  expect gap(tab) == ["Level", "vs. <b>Al</b>&amp;"] and tab.count(css(".gap b")) == 1
  play_to_chart(tab, :idle)
  expect tab.texts(css(".rival-label")) == ["<b>Al</b>&amp;, 5.0 km"]
  expect tab.count(css(".rival-label b")) == 0
}

// The second of these tries to end its own stretch of text, and to reverse what follows.
test "a name that reads from the right leaves the words after it in their order" {
  tab = open_tab(address_from(each("שרה!", "Al\u{2069}\u{202e}")))
  tab.resize(1280, 720)
  (name, distance) =
    (tab.bounding_box(css(".challenge bdi")), tab.bounding_box(css(".challenge b")))
  expect distance.x - (name.x + name.width) > 150.0
}

test "the widest name is whole on the title, and stays inside the gap and the chart on a phone" {
  set_time_limit(2m)
  name = "W".repeat(24)
  tab = open_title(address_from(name))
  tab.resize(320, 568)
  expect offer(tab) == ["{name} challenges you to beat 5.0 km on Sea 7."]
  expect not tab.overflows_horizontally(css(".title, .challenge, .challenge bdi"))
  tab.click("Set sail")
  expect not tab.overflows_horizontally(css(".readings, .gap"))
  play_to_chart(tab, :idle)
  tab.resize(320, 568)
  expect not tab.overflows_horizontally(css(".chart, .rival-label"))
}

// On a small phone, three seconds into the race.
fn height_of_readings(tab: BrowserTab) -> F64 {
  tab.click("Set sail")
  wait(3s)
  tab.resize(320, 568)
  tab.bounding_box(css(".readings")).height
}

fn height_against_ann() -> F64 {
  tab = open_title(address_from("Ann"))
  height = height_of_readings(tab)
  tab.close()
  height
}

test "a link whose name has 22 line feeds makes the readings no taller than Ann's does" {
  tab = open_title("/?sea=7&challenge=AAeBAHD7JAwBAAEAFLDHYQoKCgoKCgoKCgoKCgoKCgoKCgoKCgpiObesBA")
  expect height_of_readings(tab) <= height_against_ann()
}

// Between them, these have every control, separator and space that can be pasted into the box, and
// some very tall or wide letters.
fn odd_names() -> List<Text> {
  letters = List.filled_by(0x3001, code => code).filter_map(code => Char.of(u32(code)))
  blanks = letters.filter(it => it != '\n' and (it.is_space() or unicode.category(it) == :control))
  var middles = blanks.chunks(22).map(chunk => chunk.map(it => "{it}").join(""))
  middles.push("\u{fdfd}\u{a9c5}\u{12219}\u{202e}ก" + "\u{e49}".repeat(17))
  middles.map(middle => "a{middle}b")
}

test "any name takes one line in the readings and on the chart" {
  set_time_limit(4m)
  names = odd_names()
  tab = open_title(address_from(names[each(0..names.size)]))
  height = height_of_readings(tab)
  expect tab.count(css(".gap bdi")) == 1
  play_to_chart(tab, :idle, from_ms: 3000)
  tab.resize(320, 568)
  one_line = tab.bounding_boxes(css(".gridline span"))[0].height
  expect tab.bounding_box(css(".rival-label")).height == one_line
  tab.close()
  expect height == height_against_ann()
}

test "a link whose name is cut off or changed can't be read" {
  (address, unsigned) = (address_from("Pam Moss"), address_from(""))
  at = address.size - 8
  expect address[at] != 'x'
  tab = open_tab(each(address[..unsigned.size], "{address[..at]}x{address[at + 1..]}"))
  expect offer(tab) == ["This challenge can't be read. You can sail without it."]
}
