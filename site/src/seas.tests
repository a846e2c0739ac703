import test_tabs { BrowserTab, css, open_tab, wait }
import ./helpers { keep, open_chart, open_title, sail_to_chart, seas_listed, verdict }
import ./rules/sailors { Script }
import ./words { kilometers }

with test_tabs

fn sea_on_title(tab: BrowserTab) -> Text { tab.texts(css(".title h2")).join(", ") }

test "a sea that was drawn is kept by Set sail, Start over and a reload" {
  tab = open_tab("/")
  name = sea_on_title(tab)
  expect tab.address() == "/"
  for button in ["Set sail", "Start over"] {
    tab.click(button)
    tab.click("Pause")
    expect tab.is_visible(name) and tab.address() == name.replace("Sea ", "/?sea=")
  }

  tab.reload()
  expect sea_on_title(tab) == name
  tab.visit("/")
  expect sea_on_title(tab) != name
}

test "a sea with a name goes by its number, and New sea draws another" {
  tab = open_tab("/?sea=regatta")
  expect sea_on_title(tab) == "Sea 38430"
  tab.click("New sea")
  name = sea_on_title(tab)
  expect name.starts_with("Sea ") and name != "Sea 38430"
  tab.reload()
  expect sea_on_title(tab) == name
}

test "a sea's number may have zeros in front, and one that's too large is taken as a name" {
  (name, title) = each(("007", "Sea 7"), ("65536", "Sea 25978"))
  expect sea_on_title(open_tab("/?sea={name}")) == title
}

test "seas with nearly the same waves each keep their own best" {
  set_time_limit(2m)
  tab = open_chart(:idle)
  tab.visit("/?sea=717")
  sail_to_chart(tab, :three_late_holds)
  expect verdict(tab) == [] and tab.texts(css("h1")) == ["5.0 km sailed"]
  tab.click("New sea")
  expect seas_listed(tab) == ["Sea 717 5.0 km", "Sea 7 2.4 km"]
}

test "the chart names its sea, which Sail again keeps and New sea leaves" {
  set_time_limit(2m)
  tab = open_chart(:held_from_launch, width: 1100, height: 800)
  expect tab.is_visible("Sea 7")
  if each(false, true) {
    tab.click("Sail again")
    tab.click("Pause")
    expect tab.is_visible("Sea 7") and tab.address() == "/?sea=7"
  } else {
    tab.click("New sea")
    wait(200ms)
    name = sea_on_title(tab)
    expect name != "Sea 7" and tab.address() == name.replace("Sea ", "/?sea=")
    tab.press("space")
    tab.click("Pause")
    expect tab.is_visible(name) and tab.is_visible("3:00 to go")
  }
}

// A snail that's left alone goes about 2.4 km on any sea, and one that seals a bubble goes further.
test "the title lists the last ten seas that were finished, each with its longest voyage" {
  set_time_limit(3m)
  first_ten = List.filled_by(10, at => Script.one_early_hold.sail(seed: u16(at + 1)))
  tab = open_title("/?sea=3")
  keep(tab, first_ten)
  tab.store(:local, "bubble-raft", `{"best_meters": 9000}`)
  tab.click(css(".seas li:last-child button"))
  expect sea_on_title(tab) == "Sea 1" and tab.address() == "/?sea=1"
  for address in ["/?sea=1", "/?sea=11"] {
    tab.visit(address)
    sail_to_chart(tab, :idle)
    expect tab.texts(css("h1")) == ["2.4 km sailed"]
  }

  tab.click("New sea")
  older = [1, 10, 9, 8, 7, 6, 5, 4, 3].map(number => {
    "Sea {number} {kilometers(first_ten[number - 1].meters)}"
  })

  expect first_ten[0].meters > 2500.0 and seas_listed(tab) == ["Sea 11 2.4 km"] + older
  expect tab.is_visible("Your best is 9.0 km.")
  for (address, rivals) in [("/?sea=3", 1), ("/?sea=2", 0)] {
    tab.visit(address)
    tab.click("Set sail")
    expect tab.count(css(".gap")) == rivals
  }
}

test "on a small phone, every button and all ten seas on the title can be reached" {
  set_time_limit(2m)
  (width, height) = each((568, 320), (320, 568))
  tab = open_title("/?sea=regatta")
  keep(tab, List.filled_by(10, at => Script.idle.sail(seed: u16(65_535 - at))))
  tab.resize(width, height)
  expect not tab.overflows_horizontally(css(".title, .title button"))

  // Chromium refuses a click on a button that's covered or can't be scrolled to.
  for at in 1..=10 {
    tab.click(css(".seas li:nth-child({at}) button"))
    expect sea_on_title(tab) == "Sea {65_525 + at}"
    expect tab.texts(css(`.seas [aria-pressed="true"]`)) == ["Sea {65_525 + at} 2.4 km"]
  }

  tab.click("New sea")
  expect tab.count(css(`.seas [aria-pressed="true"]`)) == 0
  tab.click("Set sail")
  expect tab.is_visible("3:00 to go")
}
