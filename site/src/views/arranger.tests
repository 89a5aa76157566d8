// What comes of a change by hand: when it counts, when it's refused, and what else moves.
import test_tabs { css }
import ../helpers {
  Seen, attribute, choose, click, design_of, drawn, headlines, open_laptop, open_saved, seen,
  settle, slide,
}
import ../packing/helpers as packing { no_fillers }
import ../packing/order { Toss }
import ./helpers as arranging { carry, cloth, drag, enter, notice, place }

with test_tabs

test "changes that come faster than the tile is packed all count" {
  set_time_limit(2m)
  tab = open_saved(design_of(Toss { ..no_fillers, dogs: 1 }))
  before = seen(tab)[0]
  choose(tab, 1)
  for label in ["Turn on one degree", "Turn on one degree", "Flip", "Pinned"] { tab.click(label) }
  expect tab.is_visible("Settling the dogs…")
  settle(tab)
  expect seen(tab)
    == [Seen { ..before, degrees: before.degrees + 2, is_mirrored: not before.is_mirrored }]
  expect tab.count(css(".pin")) == 0
}

test "a dog that's dropped where only fillers are moves no other, and the gaps are numbered afresh" {
  set_time_limit(5m)
  tab = open_saved(design_of(Toss { ..no_fillers, dogs: 8, balls: 12 }))
  [first, second, ..] = seen(tab) else panic("there are eight dogs")
  drag(tab, first, second.x, second.y)
  expect seen(tab).has(Seen { ..first, x: second.x, y: second.y }) and headlines(tab)[0] == "8 of 8"

  // The balls have gone into the place that the first dog left.
  (before, fillers) = (seen(tab), drawn(tab).filter(((plate, _)) => plate == "#plate-8"))
  dropped = Seen { ..first, x: second.x, y: second.y }
  drag(tab, dropped, first.x, first.y)
  expect seen(tab) == before.map(dog => if dog == dropped { first } else { dog })
  expect not fillers.all(ball => drawn(tab).has(ball))
  tab.click("Number the gaps")
  radii = List.filled_by(
    12,
    at => attribute(tab, ".gap-mark:nth-child({at + 1}) circle", "r").to_float()
      else panic("a radius is a number"),
  )
  expect radii == radii.sorted().reversed()
}

test "a typed change that a pinned dog is in the way of is refused, and the field goes back" {
  set_time_limit(2m)
  tab = open_saved(design_of(Toss { ..no_fillers, dogs: 2, dog_size: 20 }, naps: [:bagel]))
  choose(tab, 1)
  place(tab, 4.0, 9.0)
  choose(tab, 2)
  place(tab, 9.0, 9.0)
  before = seen(tab)
  enter(tab, "Across in inches", "5")
  expect seen(tab) == before and tab.value("Across in inches").to_float() == 9.0
  expect notice(tab) == "Not changed: a pinned dog is in the way."
  click(tab, "Toss again")
  expect notice(tab) == "Drag it, or use the arrow keys. A change pins it."
}

test "a drag onto a pinned dog shows that it can't go there, is refused, and is no step" {
  set_time_limit(5m)
  tab = open_saved(design_of(Toss { dogs: 2, dog_size: 20 }, naps: [:bagel]))
  start = drawn(tab)
  drag(tab, seen(tab)[0], 4, 128)
  before = drawn(tab)
  carry(tab, seen(tab)[1], 128, 128)
  expect tab.count(css(".lifted")) == 1 and tab.count(css(".blocked")) == 0
  tab.point_at(css(cloth), 252.0, 128.0)
  expect tab.count(css(".blocked")) == 1
  expect notice(tab) == "It can't go there: a pinned dog is in the way."
  tab.pointer_up()
  settle(tab)
  expect notice(tab) == "Not changed: a pinned dog is in the way." and drawn(tab) == before
  click(tab, "Undo")
  expect drawn(tab) == start and tab.is_disabled("Undo")
}

test "a setting that shapes the dogs deals the loose ones again, and putting it back restores all" {
  set_time_limit(5m)
  tab = open_laptop()
  choose(tab, 1)
  enter(tab, "Across in inches", "9")
  (tile, dogs) = (drawn(tab), seen(tab))
  pinned = dogs.filter(dog => (dog.x, dog.y) == (128, 82))
  expect dogs.size == 15 and pinned.size == 1
  for (panel, label, changed, usual) in [("Toss", "Spacing", 2, 1), ("Dog", "Legs", 70, 80)] {
    tab.click(panel)
    slide(tab, [(label, changed)])
    expect seen(tab).filter(dog => dogs.has(dog)) == pinned
    slide(tab, [(label, usual)])
    expect drawn(tab) == tile
  }

  for label in ["Poses", "Shrimp"] { click(tab, label) }
  expect seen(tab).filter(dog => dogs.has(dog)) == pinned
  for label in ["Shrimp", "Print"] { click(tab, label) }
  expect drawn(tab) == tile
  slide(tab, [("Tile size", 12)])
  expect drawn(tab) == tile
}
