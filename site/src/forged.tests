// What someone sees who opens a link that has the right checksum, but isn't from a voyage.
import test_tabs { BrowserTab, css, wait }
import ./helpers { offer, open_title, play_to_chart }

with test_tabs

const unreadable = "This challenge can't be read. You can sail without it."

test "a challenge whose one bubble has a radius of 3 can't be read, and the sea can be sailed" {
  set_time_limit(2m)
  tab = open_title("/?sea=7&challenge=AAeBAHD7JAwBAAEAFLEEK1XEgA")
  said = offer(tab)
  tab.click("Set sail")
  play_to_chart(tab, :a)
  expect said == [unreadable] and tab.texts(css("h1")) == ["2.4 km sailed"]
}
