// What the page tests share. One that also needs the voyage itself sails with an Escort.
import json
import test_tabs { BoundingBox, BrowserTab, TestColor, becomes_true, css, open_tab, wait }
import ./challenge { challenge_address }
import ./rules/bests { Best, Bests }
import ./rules/names { name_in }
import ./rules/packing { Signed }
import ./rules/recording { Recording }
import ./rules/sailors { Script }
import ./rules/voyage { Voyage }

// The sea that the page tests sail on.
pub const seed: u16 = 7

// A small window is quicker to paint, so a test sails in one while it isn't looking.
pub fn shrink(tab: BrowserTab) { tab.resize(200, 200) }

pub fn set_sail(
  frames_a_second: Int = 20,
  sea: u16 = seed,
  best: Voyage? = none,
  query: Str = "",
) -> BrowserTab {
  tab = open_tab("/?sea={sea}{query}")
  if best is some(voyage) { keep(tab, [voyage]) }
  tab.resize(780, 900)
  tab.set_frame_rate(frames_a_second)

  // This lets the frames settle at their new rate.
  wait(200ms)
  tab.click("Set sail")
  tab
}

// In every sea, the first wave has lifted the foot for a good while by now.
pub fn wait_for_first_crest() { wait(1500ms) }

pub fn is_gold(color: TestColor) -> Bool { color.r > 225 and color.g > 200 and color.b < 175 }

pub fn is_inside(box: BoundingBox, outer: BoundingBox) -> Bool {
  outer.x <= box.x <= outer.x + outer.width - box.width
    and outer.y <= box.y <= outer.y + outer.height - box.height
}

fn scene_label(tab: BrowserTab) -> Text {
  tab.attribute(css("canvas"), "aria-label") else panic("the canvas has no label")
}

pub fn raft_size(tab: BrowserTab) -> Int {
  scene_label(tab).words().list().filter_map(word => word.to_int()).first()
    else panic("the label has no count")
}

pub fn rival_bubbles(tab: BrowserTab) -> Int? {
  (try scene_label(tab).cut_text("a rival with ").1).to_int()
}

// Saves these voyages as the bests of their seas, as another tab would.
pub fn keep(tab: BrowserTab, voyages: [Voyage]) {
  var bests = Bests()
  for voyage in voyages { bests.record(Best(Recording(voyage))) }
  tab.store(:local, "bubble-raft-seas", json.encode(bests))
}

// The page is ready to be sailed by a script, in a small window.
pub fn open_title(address: Str, browser: Str = "tab") -> BrowserTab {
  tab = open_tab(address, browser: browser)
  settle(tab)
  tab
}

// A page that has just loaded needs this before it's sailed by a script.
pub fn settle(tab: BrowserTab) {
  shrink(tab)
  tab.set_frame_rate(10)
  wait(200ms)
}

// Works the space bar by a script, between two of the voyage's times.
pub fn play(tab: BrowserTab, script: Script, from_ms: Int, until_ms: Int) {
  var now_ms = from_ms
  for (down_ms, up_ms) in script.holds() {
    for at_ms in [down_ms, up_ms] {
      if not (from_ms <= at_ms < until_ms) { continue }
      wait(Duration.from_ms(at_ms - now_ms))
      if at_ms == down_ms { tab.key_down("space") } else { tab.key_up("space") }
      now_ms = at_ms
    }
  }

  wait(Duration.from_ms(until_ms - now_ms))
}

// Plays the rest of a voyage that's under way, and leaves the window small.
pub fn play_to_chart(tab: BrowserTab, script: Script, from_ms: Int = 0) {
  shrink(tab)
  play(tab, script, from_ms, max(from_ms, 53_000))
  expect becomes_true(35s, () => tab.count(css(".chart")) == 1)
}

// Plays a whole voyage from the title, and gives its chart a window.
pub fn sail_to_chart(tab: BrowserTab, script: Script, width: Int = 780, height: Int = 900) {
  settle(tab)
  tab.click("Set sail")
  play_to_chart(tab, script)
  tab.resize(width, height)
}

// The chart of a first voyage on the usual sea.
pub fn open_chart(script: Script, width: Int = 780, height: Int = 900) -> BrowserTab {
  tab = open_tab("/?sea={seed}")
  sail_to_chart(tab, script, width: width, height: height)
  tab
}

pub fn seas_listed(tab: BrowserTab) -> List<Text> { tab.texts(css(".seas button")) }

// The address of a challenge. With no name, it's from "A friend".
pub fn address_of(recording: Recording, name: Str = "") -> Text {
  "{challenge_address(Signed { recording, sender: name_in(name) })}"
}

pub fn after_site(link: Str) -> Text {
  "/?{link.cut_text("/?").1 else panic("{link} has no query")}"
}

pub fn copied_address(tab: BrowserTab) -> Text {
  after_site(tab.copied() else panic("nothing was copied"))
}

pub fn offer(tab: BrowserTab) -> List<Text> { tab.texts(css(".challenge")) }

pub fn gap(tab: BrowserTab) -> List<Text> { tab.texts(css(".gap > *")) }

pub fn verdict(tab: BrowserTab) -> List<Text> { tab.texts(css(".verdict, .rival-label")) }
