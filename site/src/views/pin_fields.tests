// Pinning and unpinning.
import test_tabs { css }
import ../helpers {
  choose, click, design_of, details, drawn, drawn_dogs, headlines, open_saved, open_studio, seen,
  settle,
}
import ../packing/helpers as packing { no_fillers }
import ../packing/order { Toss }

with test_tabs

test "Pin all changes nothing on the cloth, and then a toss moves no dog" {
  set_time_limit(2m)
  tab = open_studio()
  (first, dogs) = (drawn(tab), drawn_dogs(tab))
  expect tab.is_disabled("Unpin all") and tab.count(css(".pin")) == 0
  click(tab, "Pin all")
  expect drawn(tab) == first and tab.count(css(".pin")) == 15 and tab.is_disabled("Pin all")
  expect details(tab)[0] == "Every dog fits, and nothing overlaps. 15 are pinned."
  click(tab, "Toss again")
  expect drawn_dogs(tab) == dogs

  tossed = drawn(tab)
  click(tab, "Unpin all")
  expect drawn(tab) == tossed and details(tab)[0] == "Every dog fits, and nothing overlaps."
  click(tab, "Toss again")
  expect drawn_dogs(tab) != dogs
}

test "pins are the same in every tab and after a reload, don't show by the yard, and go at Start over" {
  set_time_limit(2m)
  one = open_saved(design_of(Toss { ..no_fillers, dogs: 3 }))
  (other, dogs) = (open_studio(), drawn(one))
  click(one, "Pin all")
  click(other, "Toss again")
  one.reload()
  for tab in [one, other] {
    settle(tab)
    expect tab.is_visible("Toss 2") and drawn(tab) == dogs and tab.count(css(".pin")) == 3
  }

  other.click("By the yard")
  expect drawn(other) == dogs and other.count(css(".pin")) == 0
  click(one, "Start over")
  expect one.count(css(".pin")) == 0 and one.is_disabled("Start over")
}

test "nothing can be pinned while another tile is being dealt" {
  set_time_limit(2m)
  tab = open_saved(design_of(Toss { ..no_fillers, dogs: 2 }))
  tab.click("Toss again")
  expect tab.is_disabled("Pin all")
  settle(tab)
  expect tab.is_enabled("Pin all")
}

test "pins wait while a dog shuffles aside, and the next change doesn't" {
  set_time_limit(2m)
  tab = open_saved(design_of(Toss { ..no_fillers, dogs: 2 }, naps: [:bagel]))
  under = seen(tab)[1]
  choose(tab, 1)
  for (label, cells) in [("Across in inches", under.x), ("Down in inches", under.y)] {
    tab.type(label, (F64(cells) * 18.0 / 256.0).to_fixed(1))
    tab.press("enter")
  }

  expect ["Pinned", "Pin all", "Unpin all"].all(label => tab.is_disabled(label))
  click(tab, "Flip")
  expect ["Pinned", "Pin all", "Unpin all"].all(label => tab.is_enabled(label))
  expect headlines(tab)[0] == "2 of 2" and not seen(tab).has(under)
}
