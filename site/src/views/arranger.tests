import json
import test_tabs { BrowserTab, css, open_blank_tab }
import ../design { Design }
import ../dog/pose { Nap }
import ../dog/repertoire { Repertoire }
import ../helpers { details, drawn, headlines, open_studio, settle }
import ../packing/helpers as packing { no_fillers }
import ../packing/order { Toss }

with test_tabs

fn open_design(toss: Toss, naps: [Nap] = Nap.all) -> BrowserTab {
  var poses = Repertoire()
  for nap in Nap.all.filter(nap => not naps.has(nap)) { poses.toggle(nap) }
  tab = open_blank_tab()
  tab.store(:local, "design", json.encode(Design { toss, poses }))
  tab.visit("/")
  settle(tab)
  tab
}

fn click(tab: BrowserTab, label: Str) {
  tab.click(label)
  settle(tab)
}

fn drawn_dogs(tab: BrowserTab) -> List<(Text, Text)> {
  drawn(tab).filter(((plate, _)) => plate < "#plate-6")
}

test "Pin all changes nothing on the cloth, and then a toss moves no dog" {
  set_time_limit(2m)
  tab = open_studio()
  (first, dogs) = (drawn(tab), drawn_dogs(tab))
  expect tab.is_disabled("Unpin all") and tab.count(css(".pin")) == 0
  click(tab, "Pin all")
  expect drawn(tab) == first and tab.count(css(".pin")) == 15 and tab.is_disabled("Pin all")
  expect details(tab)[0] == "Every dog fits, and nothing overlaps. 15 are pinned."
  click(tab, "Toss again")
  expect drawn_dogs(tab) == dogs

  tossed = drawn(tab)
  click(tab, "Unpin all")
  expect drawn(tab) == tossed and details(tab)[0] == "Every dog fits, and nothing overlaps."
  click(tab, "Toss again")
  expect drawn_dogs(tab) != dogs
}

test "pins are the same in every tab and after a reload, don't show by the yard, and go at Start over" {
  set_time_limit(2m)
  one = open_design(Toss { ..no_fillers, dogs: 3 })
  (other, dogs) = (open_studio(), drawn(one))
  click(one, "Pin all")
  click(other, "Toss again")
  one.reload()
  for tab in [one, other] {
    settle(tab)
    expect tab.is_visible("Toss 2") and drawn(tab) == dogs and tab.count(css(".pin")) == 3
  }

  other.click("By the yard")
  expect drawn(other) == dogs and other.count(css(".pin")) == 0
  click(one, "Start over")
  expect one.count(css(".pin")) == 0 and one.is_disabled("Start over")
}

test "nothing can be pinned while another tile is being dealt" {
  set_time_limit(2m)
  tab = open_design(Toss { ..no_fillers, dogs: 2 })
  tab.click("Toss again")
  expect tab.is_disabled("Pin all")
  settle(tab)
  expect tab.is_enabled("Pin all")
}
