import test_tabs { BrowserTab, css, open_tab, wait }
import ./helpers { sail_to_chart, set_sail }

with test_tabs

fn sea_on_title(tab: BrowserTab) -> Text { tab.texts(css(".title h2")).join(", ") }

test "a sea that was drawn is kept by Set sail, Start over and a reload" {
  tab = open_tab("/")
  name = sea_on_title(tab)
  expect tab.address() == "/"
  for button in ["Set sail", "Start over"] {
    tab.click(button)
    tab.click("Pause")
    expect tab.is_visible(name) and tab.address() == name.replace("Sea ", "/?sea=")
  }

  tab.reload()
  expect sea_on_title(tab) == name
  tab.visit("/")
  expect sea_on_title(tab) != name
}

test "a sea with a name goes by its number, and New sea draws another" {
  tab = open_tab("/?sea=regatta")
  expect sea_on_title(tab) == "Sea 38430"
  tab.click("New sea")
  name = sea_on_title(tab)
  expect name.starts_with("Sea ") and name != "Sea 38430"
  tab.reload()
  expect sea_on_title(tab) == name
}

test "the chart names its sea, which Sail again keeps and New sea leaves" {
  set_time_limit(2m)
  tab = set_sail(frames_a_second: 10)
  sail_to_chart(tab)
  expect tab.is_visible("Sea 7")
  if each(false, true) {
    tab.click("Sail again")
    tab.click("Pause")
    expect tab.is_visible("Sea 7") and tab.address() == "/?sea=7"
  } else {
    tab.click("New sea")
    wait(200ms)
    name = sea_on_title(tab)
    expect name != "Sea 7" and tab.address() == name.replace("Sea ", "/?sea=")
    tab.press("space")
    tab.click("Pause")
    expect tab.is_visible(name) and tab.is_visible("3:00 to go")
  }
}
