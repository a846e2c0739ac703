import test_tabs { becomes_true, css, open_tab, wait }
import ./helpers { gap, open_title, play_to_chart, raft_size, seas_listed, set_sail, shrink }
import ./words { kilometers }

with test_tabs

test "a longer voyage becomes the best, and is remembered" {
  set_time_limit(2m)
  tab = set_sail(frames_a_second: 10)
  tab.store(:local, "bubble-raft", `{"best_meters": 3400}`)
  play_to_chart(tab, :held_from_launch)
  expect tab.texts(css(".best > *")) == ["A new best!", "3.5 km"]
  tab.reload()
  expect tab.is_visible("Your best is 3.5 km.") and seas_listed(tab) == ["Sea 7 3.5 km"]
}

test "a shorter voyage leaves the best as it was" {
  set_time_limit(2m)
  tab = set_sail(frames_a_second: 10)
  tab.store(:local, "bubble-raft", `{"best_meters": 41200}`)
  play_to_chart(tab, :held_from_launch)
  expect tab.texts(css(".best > *")) == ["Your best", "41.2 km"]
}

test "an unfinished voyage sets no best, and has no chart" {
  tab = set_sail(frames_a_second: 10)
  shrink(tab)
  wait(5s)
  expect tab.texts(css(".distance")) == ["0.2 km"]
  if each(false, true) {
    tab.reload()
  } else {
    tab.resize(780, 900)
    tab.click("Pause")
    tab.click("Start over")
  }

  wait(2s)
  expect tab.count(css(".chart")) == 0 and tab.stored_keys(:local) == []
}

// This voyage is 3,249.7 meters long.
test "a best that has just been set reads the same as its voyage" {
  set_time_limit(2m)
  tab = set_sail(frames_a_second: 10, sea: 42)
  shrink(tab)
  tab.key_down("space")
  wait(1600ms)
  tab.key_up("space")
  wait(55s)
  expect tab.texts(css("h1, .best dd")) == ["3.2 km sailed", "3.2 km"]
}

test "any voyage and the best that it sets read as its nearest tenth of a kilometer" {
  for tenths in 1..2000 {
    for off in [-49.99, -49.6, -49.4, 0.0, 49.4, 49.6, 49.99] {
      (meters, reading) = (F64(100 * tenths) + off, "{tenths / 10}.{tenths % 10} km")
      var kept = Saved {}
      _ = kept.record(meters)
      expect kilometers(meters) == reading and kilometers(F64(kept.best_meters)) == reading
    }
  }
}

// On this sea the pilot sinks after 73 seconds, and starts again.
test "the pilot's voyage behind the title is never the player's best" {
  set_time_limit(3m)
  tab = open_tab("/?sea=24")
  tab.set_frame_rate(10)
  shrink(tab)
  wait(60s)
  expect becomes_true(30s, () => raft_size(tab) < 3)
  expect becomes_true(30s, () => raft_size(tab) > 5)
  expect tab.stored_keys(:local) == [] and tab.is_visible("Set sail")
}

test "the game can be played with damaged or full storage" {
  set_time_limit(2m)
  tab = set_sail(frames_a_second: 10)
  for key in ["bubble-raft", "bubble-raft-seas"] { tab.store(:local, key, "not json") }
  tab.set_storage_full(true)
  play_to_chart(tab, :held_from_launch)
  expect tab.texts(css("h1")) == ["3.5 km sailed"]
  tab.click("Sail again")
  expect gap(tab) == ["Level", "vs. best"]
}

test "muting is remembered, and the key undoes it" {
  tab = open_tab("/")
  tab.click("Set sail")
  tab.click("Mute")
  tab.reload()
  tab.click("Set sail")
  expect tab.attribute("Mute", "aria-pressed") == "true"
  tab.press("m")
  expect tab.attribute("Mute", "aria-pressed") == "false"
}

test "a best and a mute from before seas were kept carry over, with no seas listed" {
  tab = open_tab("/")
  tab.store(:local, "bubble-raft", `{"best_meters":54000,"is_muted":true}`)
  tab.visit("/?sea=regatta")
  expect tab.is_visible("Your best is 54.0 km.") and tab.count(css(".seas")) == 0
  tab.click("Set sail")
  expect tab.attribute("Mute", "aria-pressed") == "true"
}

test "two tabs that finish on different seas at the same moment both keep their voyages" {
  set_time_limit(2m)
  tabs = [open_title("/?sea=1"), open_title("/?sea=2")]
  for tab in tabs { tab.click("Set sail") }
  wait(56s)
  tabs[0].click("New sea")
  expect seas_listed(tabs[0]).sorted() == ["Sea 1 2.4 km", "Sea 2 2.4 km"]
}
