// What the cards say about pins, on the page. report.tests tries their words on made-up tiles.
import test_tabs { css }
import ../helpers {
  Seen, choose, click, design_of, details, drawn, headlines, open_laptop, open_saved, open_studio,
  seen, slide,
}
import ../packing/helpers as packing { no_fillers }
import ../packing/order { Toss }
import ./helpers as arranging { enter, fields, place, pose_as, press_at }

with test_tabs

test "a pin that a setting rules out is set aside, and comes back unless it's forgotten" {
  set_time_limit(5m)
  tab = open_saved(design_of(Toss { dogs: 2, dog_size: 20 }, naps: [:bagel]))
  choose(tab, 2)
  place(tab, 4.0, 9.0)
  choose(tab, 1)
  place(tab, 7.0, 9.0)
  [newer, older] = seen(tab) else panic("there are two dogs")
  expect (older.x, older.y, newer.x, newer.y) == (57, 128, 100, 128)

  tab.click("Toss")
  slide(tab, [("Dog size", 50)])
  expect headlines(tab)[0] == "2 of 2" and seen(tab).has(older) and not seen(tab).has(newer)
  expect details(tab)[0]
    .ends_with("1 is pinned. 1 pin is set aside for being too close to an older pin.")
  expect tab.texts(css(".needs-attention dt")).has("Dogs")
  tab.reload()
  tab.click("Toss")
  slide(tab, [("Dog size", 20)])
  expect seen(tab) == [newer, older] and details(tab)[0].ends_with("2 are pinned.")

  slide(tab, [("How many", 1)])
  expect seen(tab) == [older]
  expect details(tab)[0].ends_with("1 pin is set aside because older pins fill How many.")
  choose(tab, 1)
  click(tab, "Pinned")
  slide(tab, [("How many", 2)])
  expect details(tab)[0] == "Every dog fits, and nothing overlaps." and tab.count(css(".pin")) == 0
}

test "pins that are all set aside for one reason are counted once" {
  set_time_limit(2m)
  tab = open_studio()
  for label in ["Pin all", "Toss"] { click(tab, label) }
  slide(tab, [("How many", 10)])
  expect details(tab)[0]
    .ends_with("10 are pinned. 5 pins are set aside because older pins fill How many.")
}

test "pins that a border leaves too close are set aside, and come back without it" {
  set_time_limit(2m)
  tab = open_studio()
  before = drawn(tab)
  for label in ["Pin all", "Print"] { click(tab, label) }
  slide(tab, [("Border", 3)])
  expect details(tab)[0].ends_with("set aside for being too close to an older pin.")
  slide(tab, [("Border", 0)])
  expect drawn(tab) == before and details(tab)[0].ends_with("15 are pinned.")
}

test "pins that are set aside for three reasons are counted by reason" {
  set_time_limit(2m)
  tab = open_laptop()
  for label in ["Pin all", "Poses", "Shrimp", "Print"] { click(tab, label) }
  slide(tab, [("Border", 3)])
  tab.click("Toss")
  slide(tab, [("How many", 6)])
  expect headlines(tab)[0] == "6 of 6"
  expect details(tab)[0]
    == "The tile has no Big stretch. Try unpinning a dog. 6 are pinned. 9 pins are set aside: 2 for a pose that's unticked, 5 because older pins fill How many and 2 for being too close to an older pin."
}

test "a row and a missing pose that are made by hand are reported, and left alone" {
  set_time_limit(5m)
  tab = open_saved(design_of(Toss { dogs: 2 }, naps: [:bagel, :shrimp]))
  choose(tab, 1)
  place(tab, 4.0, 9.0)
  choose(tab, 2)
  pose_as(tab, "Bagel")
  place(tab, 13.0, 9.0)
  bagels = seen(tab)
  expect details(tab)[0] == "The tile has no Shrimp. Try unpinning a dog. 2 are pinned."
  expect details(tab)[2].starts_with("Found") and details(tab)[2].contains("1 row of one pose.")
  click(tab, "Toss again")
  expect seen(tab) == bagels and details(tab).all(detail => not detail.contains("toss"))

  pose_as(tab, "Shrimp")
  both = seen(tab)
  expect both == [bagels[0], Seen { ..bagels[1], plate: "#plate-1" }]
  expect details(tab).all(detail => not detail.contains("Shrimp") and not detail.contains("1 row"))
  tab.click("Poses")
  click(tab, "Shrimp")
  expect seen(tab).map(dog => dog.plate) == ["#plate-0", "#plate-0"] and seen(tab).has(bagels[0])
  expect details(tab)[0].ends_with("1 pin is set aside for a pose that's unticked.")
  click(tab, "Shrimp")
  expect seen(tab) == both
}

test "a row of pinned dogs is blamed on the pins, and one with a loose dog isn't" {
  set_time_limit(5m)
  tab = open_studio()
  choose(tab, 1)
  enter(tab, "Down in inches", "7.4")
  expect details(tab)[2] == "Found 1 row of one pose. Try fewer dogs or another toss."
  press_at(tab, 94, 105)
  expect fields(tab)[..3] == ["flat_out", "6.6", "7.4"]
  click(tab, "Pinned")
  advice = "1 row of one pose. Try moving or unpinning a dog in the pinned row."
  expect details(tab)[2] == "Found {advice}"
  click(tab, "Toss again")
  expect details(tab)[2] == "Couldn't break up {advice}"

  for label in ["Undo", "Pinned", "Toss again"] { click(tab, label) }
  expect headlines(tab)[2] == "None" and tab.count(css(".pin")) == 1
}

test "a pinned row among lanes gets both kinds of advice, unless Break up stripes is off" {
  set_time_limit(2m)
  tab = open_laptop()
  choose(tab, 1)
  enter(tab, "Down in inches", "7.4")
  press_at(tab, 94, 105)
  for label in ["Pinned", "Toss"] { click(tab, label) }
  slide(tab, [("Bones", 0), ("Socks", 0), ("Balls", 0), ("How many", 2)])
  expect details(tab)[2]
    == "Couldn't break up 8 empty lanes and 1 row of one pose. Try moving or unpinning a dog in the pinned row. Also try more dogs or fillers."
  click(tab, "Break up stripes")
  expect details(tab)[2] == "Found 8 empty lanes and 1 row of one pose."
}

test "a pose that too few loose dogs are left for is blamed on the pins" {
  set_time_limit(5m)
  tab = open_saved(design_of(Toss { ..no_fillers, dogs: 6 }, naps: [:bagel]))
  click(tab, "Pin all")
  choose(tab, 1)
  for label in ["Pinned", "Poses", "Roach", "Shrimp"] { click(tab, label) }
  expect details(tab)[0] == "The tile has no Shrimp. Try unpinning a dog. 5 are pinned."

  choose(
    tab,
    tab.texts(css("[aria-label='Chosen dog'] option")).find_where(it => it.ends_with("Bagel"))
      else panic("there's a Bagel"),
  )
  for label in ["Pinned", "Toss again"] { click(tab, label) }
  expect details(tab)[0] == "Every dog fits, and nothing overlaps. 4 are pinned."
}
