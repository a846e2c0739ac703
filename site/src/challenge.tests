import test_tabs { css, open_tab, wait }
import ./helpers {
  address_of, after_site, copied_address, gap, keep, offer, open_chart, open_title, play,
  play_to_chart, rival_bubbles, sail_to_chart, seas_listed, settle, verdict,
}
import ./rules/recording { Recording }
import ./rules/sailors { Script, is_greedy_for_seal, sail }
import ./rules/track { Fix }
import ./words { kilometers }

with test_tabs

const shown_link = css("input[readonly]")

fn address_after(script: Script) -> Text { address_of(Recording(script.sail())) }

test "a challenge holds the voyage just sailed, even if it's neither the best nor the rival" {
  set_time_limit(2m)
  tab = open_title("/?sea=7")
  keep(tab, [Script.three_late_holds.sail()])
  sail_to_chart(tab, :one_early_hold)
  tab.click("Challenge a friend")
  expect tab.is_visible("Link copied. Send it to a friend.") and tab.count(shown_link) == 0
  link = tab.copied() else panic("nothing was copied")
  expect link.starts_with("http") and after_site(link) == address_after(:one_early_hold)

  // The notice would lie over the sea, and isn't true of the next voyage.
  tab.click("Sail again")
  expect not tab.is_visible("Link copied. Send it to a friend.") and tab.address() == "/?sea=7"
  play_to_chart(tab, :idle)
  expect not tab.is_visible("Link copied. Send it to a friend.")
}

data RefusingClipboard {}

RefusingClipboard is Sharing {
  fn copy_link(self, _link: Str) -> Sharing.copy_link { :refused }
}

test "a link that can't be copied is shown" with Sharing = RefusingClipboard {} {
  set_time_limit(2m)
  tab = open_chart(:idle, width: 320, height: 568)
  tab.click("Challenge a friend")
  expect tab.copied() is none and not tab.is_visible("Link copied. Send it to a friend.")
  expect after_site(tab.value(shown_link)) == address_after(:idle)
  expect tab.is_focused(shown_link) and not tab.overflows_horizontally(css(".chart"))

  // It has the name from when it was last asked for.
  tab.type("Your name", "Ann")
  expect after_site(tab.value(shown_link)) == address_after(:idle)
  tab.press("enter")
  signed = address_of(Recording(Script.idle.sail()), name: "Ann")
  expect after_site(tab.value(shown_link)) == signed and tab.is_focused(shown_link)
}

test "a friend's voyage is raced in another browser, where only my own becomes a best" {
  set_time_limit(3m)
  sender = open_chart(:three_late_holds)
  sender.click("Challenge a friend")
  address = copied_address(sender)
  sender.close()

  tab = open_title(address, browser: "friend")
  keep(tab, [Script.idle.sail()])
  expect offer(tab) == ["A friend challenges you to beat 5.0 km on Sea 7."]
  tab.click("Set sail")
  play(tab, :one_early_hold, 0, 43_000)
  expect gap(tab) == ["0.9 km behind", "vs. friend"]
  play_to_chart(tab, :one_early_hold, from_ms: 43_000)
  expect verdict(tab) == ["You lost by 1.7 km.", "Your friend, 5.0 km"]
  tab.click("Sail again")
  expect gap(tab) == ["Level", "vs. friend"]

  tab.visit("/?sea=7")
  expect offer(tab) == [] and seas_listed(tab) == ["Sea 7 3.3 km"]
  expect tab.is_visible("Your best is 3.3 km.")
  settle(tab)
  tab.click("Set sail")
  wait(20s)
  expect gap(tab) == ["0.5 km behind", "vs. best"]
}

test "a challenge outranks a longer best through Start over and a reload, until a sea is picked" {
  set_time_limit(2m)
  tab = open_tab(address_after(:idle))
  keep(tab, [Script.three_late_holds.sail()])
  for button in ["Set sail", "Start over"] {
    tab.click(button)
    expect gap(tab) == ["Level", "vs. friend"]
    tab.click("Pause")
  }

  tab.reload()
  expect offer(tab) == ["A friend challenges you to beat 2.4 km on Sea 7."]
  is_same_sea = each(true, false)
  tab.click(if is_same_sea { "Sea 7 5.0 km" } else { "New sea" })
  expect offer(tab) == []
  if each(false, true) { tab.reload() }
  tab.click("Set sail")
  expect gap(tab) == if is_same_sea { ["Level", "vs. best"] } else { [] }
}

test "a link that's cut short or changed can't be read, and the sea can be sailed without it" {
  set_time_limit(2m)
  address = address_after(:three_late_holds)
  (start, end) = (address[..address.size / 2], address[address.size / 2 + 1..])
  expect address != "{start}x{end}"
  tab = open_tab(
    each(
      address[..address.size - 1],
      "{start}x{end}",
      "{start}%{end}",
      "{start}#{end}",
      "/?sea=7&challenge=",
      address.replace("sea=7", "sea=8"),
    )
  )

  expect offer(tab) == ["This challenge can't be read. You can sail without it."]
  tab.click("Set sail")
  expect tab.is_visible("3:00 to go") and gap(tab) == []
  expect tab.address() is "/?sea=7" | "/?sea=8"
}

test "a day of as many bubbles as can be sealed at 60 frames a second is raced at 10" {
  set_time_limit(4m)
  friend = sail(42, [17, 16, 17], is_greedy_for_seal)
  address = address_of(Recording(friend))
  expect friend.ending() == :saw_dawn and address.size <= 4000
  tab = open_title(address)
  tab.click("Set sail")
  for second in 1..=50 {
    wait(1s)
    entry = friend.log.last_where(it => it.ms <= 1000 * second) else panic("it has a launch")
    expect rival_bubbles(tab) == entry.circles.size
  }

  play_to_chart(tab, :idle, from_ms: 50_000)
  expect tab.texts(css(".rival-label")) == ["Your friend, {kilometers(friend.meters)}"]
  expect tab.count(css(".bands span")) == 6
}

test "the longest reading of the gap fits its panel on a small phone" {
  corners = [Fix { ms: 0, meters: 0 }, Fix { ms: 100, meters: 88_800 }]
  tab = open_title(address_of(Recording { ..Recording(Script.idle.sail()), corners }))
  tab.click("Set sail")
  wait(200ms)
  expect gap(tab) == ["88.8 km behind", "vs. friend"]
  for (width, height) in [(568, 320), (320, 568)] {
    tab.resize(width, height)
    expect not tab.overflows_horizontally(css(".gap"))
  }
}

test "a link from before there were names is from a friend, whatever my own name is" {
  address = "/?sea=7&challenge=AAeNAADAYk40PsQUXb0EE3rRzxCJeiXvQo3e_QumTQKrmGcH3QBnNhwGn_XEQA22Gw2N"
    + "pewBAAFaUPiVgBP7MJ1gCpgBZEPFsiTWgBJUtlFlTHAAAAAACFOk9k85yKIPEQMTibYciQXh7TNPukTaTF9TqQ"
  tab = open_tab("/")
  tab.store(:local, "bubble-raft-name", `"Ann"`)
  tab.visit(address)
  expect offer(tab) == ["A friend challenges you to beat 5.0 km on Sea 7."]
  tab.click("Set sail")
  expect gap(tab) == ["Level", "vs. friend"]
}
