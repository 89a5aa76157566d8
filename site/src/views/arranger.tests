import json
import test_tabs { BrowserTab, css, open_blank_tab }
import ../design { Design }
import ../dog/pose { Nap }
import ../dog/repertoire { Repertoire }
import ../helpers { details, drawn, headlines, open_studio, settle }
import ../packing/helpers as packing { no_fillers }
import ../packing/order { Toss }

with test_tabs

fn open_design(toss: Toss, naps: [Nap] = Nap.all) -> BrowserTab {
  var poses = Repertoire()
  for nap in Nap.all.filter(nap => not naps.has(nap)) { poses.toggle(nap) }
  tab = open_blank_tab()
  tab.store(:local, "design", json.encode(Design { toss, poses }))
  tab.visit("/")
  settle(tab)
  tab
}

fn click(tab: BrowserTab, label: Str) {
  tab.click(label)
  settle(tab)
}

fn drawn_dogs(tab: BrowserTab) -> List<(Text, Text)> {
  // The last three plates are the fillers'.
  poses = tab.count(css("[id^='plate-']")) - 3
  drawn(tab).filter(((plate, _)) => plate < "#plate-{poses}")
}

test "Pin all changes nothing on the cloth, and then a toss moves no dog" {
  set_time_limit(2m)
  tab = open_studio()
  (first, dogs) = (drawn(tab), drawn_dogs(tab))
  expect tab.is_disabled("Unpin all") and tab.count(css(".pin")) == 0
  click(tab, "Pin all")
  expect drawn(tab) == first and tab.count(css(".pin")) == 15 and tab.is_disabled("Pin all")
  expect details(tab)[0] == "Every dog fits, and nothing overlaps. 15 are pinned."
  click(tab, "Toss again")
  expect drawn_dogs(tab) == dogs

  tossed = drawn(tab)
  click(tab, "Unpin all")
  expect drawn(tab) == tossed and details(tab)[0] == "Every dog fits, and nothing overlaps."
  click(tab, "Toss again")
  expect drawn_dogs(tab) != dogs
}

test "pins are the same in every tab and after a reload, don't show by the yard, and go at Start over" {
  set_time_limit(2m)
  one = open_design(Toss { ..no_fillers, dogs: 3 })
  (other, dogs) = (open_studio(), drawn(one))
  click(one, "Pin all")
  click(other, "Toss again")
  one.reload()
  for tab in [one, other] {
    settle(tab)
    expect tab.is_visible("Toss 2") and drawn(tab) == dogs and tab.count(css(".pin")) == 3
  }

  other.click("By the yard")
  expect drawn(other) == dogs and other.count(css(".pin")) == 0
  click(one, "Start over")
  expect one.count(css(".pin")) == 0 and one.is_disabled("Start over")
}

test "nothing can be pinned while another tile is being dealt" {
  set_time_limit(2m)
  tab = open_design(Toss { ..no_fillers, dogs: 2 })
  tab.click("Toss again")
  expect tab.is_disabled("Pin all")
  settle(tab)
  expect tab.is_enabled("Pin all")
}

// Where a dog is drawn, going by the one copy of it whose middle is inside the tile.
data Seen { plate: Text, x: Int, y: Int, degrees: Int, is_mirrored: Bool }

fn seen(tab: BrowserTab) -> List<Seen> {
  drawn_dogs(tab).filter_map(((plate, transform)) => {
    words = transform.replace("(", " ").replace(")", " ")
    [x, y, degrees] = words.words().list().filter_map(word => word.to_int())
      else panic("a transform has three whole numbers")
    is_mirrored = transform.contains("scale(-")
    if 0 <= x < 256 and 0 <= y < 256 {
      some(Seen { plate, x, y, degrees, is_mirrored })
    } else {
      none
    }
  })
}

// Picks a dog by its number.
fn choose(tab: BrowserTab, number: Int) {
  tab.type("Chosen dog", tab.texts(css("[aria-label='Chosen dog'] option"))[number])
}

fn enter(tab: BrowserTab, label: Str, text: Str) {
  tab.type(label, text)
  tab.press("enter")
  settle(tab)
}

fn place(tab: BrowserTab, across: F64, down: F64) {
  enter(tab, "Across in inches", "{across}")
  enter(tab, "Down in inches", "{down}")
}

fn set(tab: BrowserTab, label: Str, setting: Str) {
  tab.type(label, setting)
  settle(tab)
}

fn notice(tab: BrowserTab) -> Text { tab.texts(css(".notice"))[0] }

test "a dog's fields move, turn, flip and pose it, and each change pins it" {
  set_time_limit(2m)
  tab = open_design(Toss { ..no_fillers, dogs: 1 })
  before = seen(tab)[0]
  expect tab.is_disabled("Flip") and tab.is_disabled("Pinned")
  choose(tab, 1)
  expect not tab.is_checked("Pinned") and tab.is_disabled("Undo")
  after = match each(0..6) {
    0 => {
      enter(tab, "Across in inches", "19")
      Seen { ..before, x: 14 }
    }
    1 => {
      enter(tab, "Turn in degrees", "-1")
      Seen { ..before, degrees: 359 }
    }
    2 => {
      set(tab, "Turn freely", "123")
      Seen { ..before, degrees: 123 }
    }
    3 => {
      click(tab, "Turn back one degree")
      Seen { ..before, degrees: before.degrees - 1 }
    }
    4 => {
      click(tab, "Flip")
      Seen { ..before, is_mirrored: not before.is_mirrored }
    }
    else => {
      set(tab, "Its pose", "Shrimp")
      Seen { ..before, plate: "#plate-5" }
    }
  }

  expect seen(tab) == [after] and tab.is_checked("Pinned") and tab.count(css(".pin")) == 1
  click(tab, "Undo")
  expect seen(tab) == [before] and tab.count(css(".pin")) == 0 and tab.is_disabled("Undo")
}

test "changes that come faster than the tile is packed all count" {
  set_time_limit(2m)
  tab = open_design(Toss { ..no_fillers, dogs: 1 })
  before = seen(tab)[0]
  choose(tab, 1)
  for label in ["Turn on one degree", "Turn on one degree", "Flip", "Pinned"] { tab.click(label) }
  expect tab.is_visible("Settling the dogs…")
  settle(tab)
  expect seen(tab)
    == [Seen { ..before, degrees: before.degrees + 2, is_mirrored: not before.is_mirrored }]
  expect tab.count(css(".pin")) == 0
}

test "pins wait while a dog shuffles aside, and the next change doesn't" {
  set_time_limit(2m)
  tab = open_design(Toss { ..no_fillers, dogs: 2 }, naps: [:bagel])
  under = seen(tab)[1]
  choose(tab, 1)
  for (label, cells) in [("Across in inches", under.x), ("Down in inches", under.y)] {
    tab.type(label, (F64(cells) * 18.0 / 256.0).to_fixed(1))
    tab.press("enter")
  }

  expect ["Pinned", "Pin all", "Unpin all"].all(label => tab.is_disabled(label))
  click(tab, "Flip")
  expect ["Pinned", "Pin all", "Unpin all"].all(label => tab.is_enabled(label))
  expect headlines(tab)[0] == "2 of 2" and not seen(tab).has(under)
}

test "a pin that a setting rules out is set aside, and comes back unless it's forgotten" {
  set_time_limit(5m)
  tab = open_design(Toss { dogs: 2, dog_size: 20 }, naps: [:bagel])
  choose(tab, 2)
  place(tab, 4.0, 9.0)
  choose(tab, 1)
  place(tab, 7.0, 9.0)
  [newer, older] = seen(tab) else panic("there are two dogs")
  expect (older.x, older.y, newer.x, newer.y) == (57, 128, 100, 128)

  tab.click("Toss")
  set(tab, "Dog size", "50")
  expect headlines(tab)[0] == "2 of 2" and seen(tab).has(older) and not seen(tab).has(newer)
  expect details(tab)[0]
    .ends_with("1 is pinned. 1 pin is set aside: 1 for being too close to an older pin.")
  expect tab.texts(css(".needs-attention dt")).has("Dogs")
  tab.reload()
  tab.click("Toss")
  set(tab, "Dog size", "20")
  expect seen(tab) == [newer, older] and details(tab)[0].ends_with("2 are pinned.")

  set(tab, "How many", "1")
  expect seen(tab) == [older]
  expect details(tab)[0].ends_with("1 pin is set aside: 1 because older pins fill How many.")
  choose(tab, 1)
  click(tab, "Pinned")
  set(tab, "How many", "2")
  expect details(tab)[0] == "Every dog fits, and nothing overlaps." and tab.count(css(".pin")) == 0
}

test "a row and a missing pose that are made by hand are reported, and left alone" {
  set_time_limit(5m)
  tab = open_design(Toss { dogs: 2 }, naps: [:bagel, :shrimp])
  choose(tab, 1)
  place(tab, 4.0, 9.0)
  choose(tab, 2)
  set(tab, "Its pose", "Bagel")
  place(tab, 13.0, 9.0)
  bagels = seen(tab)
  expect details(tab)[0] == "The tile has no Shrimp. Try unpinning a dog. 2 are pinned."
  expect details(tab)[2].starts_with("Found") and details(tab)[2].contains("1 row of one pose.")
  click(tab, "Toss again")
  expect seen(tab) == bagels and details(tab).all(detail => not detail.contains("toss"))

  set(tab, "Its pose", "Shrimp")
  both = seen(tab)
  expect both == [bagels[0], Seen { ..bagels[1], plate: "#plate-1" }]
  expect details(tab).all(detail => not detail.contains("Shrimp") and not detail.contains("1 row"))
  tab.click("Poses")
  click(tab, "Shrimp")
  expect seen(tab).map(dog => dog.plate) == ["#plate-0", "#plate-0"] and seen(tab).has(bagels[0])
  expect details(tab)[0].ends_with("1 pin is set aside: 1 for a pose that's unticked.")
  click(tab, "Shrimp")
  expect seen(tab) == both
}

test "a typed change that a pinned dog is in the way of is refused, and the field goes back" {
  set_time_limit(2m)
  tab = open_design(Toss { ..no_fillers, dogs: 2, dog_size: 20 }, naps: [:bagel])
  choose(tab, 1)
  place(tab, 4.0, 9.0)
  choose(tab, 2)
  place(tab, 9.0, 9.0)
  before = seen(tab)
  enter(tab, "Across in inches", "5")
  expect seen(tab) == before and tab.value("Across in inches").to_float() == 9.0
  expect notice(tab) == "Not changed: a pinned dog is in the way."
}
