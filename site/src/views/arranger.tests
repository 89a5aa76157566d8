import test_tabs { BrowserTab, css }
import ../design { Design }
import ../helpers {
  Seen, attribute, choose, click, design_of, details, drawn, drawn_dogs, seen, slide, headlines,
  lone_dog, open_saved, open_studio, open_touch_screen, settle, stored_design,
}
import ../packing/helpers as packing { arranged, dog_at, no_fillers }
import ../packing/order { Toss }

with test_tabs

test "Pin all changes nothing on the cloth, and then a toss moves no dog" {
  set_time_limit(2m)
  tab = open_studio()
  (first, dogs) = (drawn(tab), drawn_dogs(tab))
  expect tab.is_disabled("Unpin all") and tab.count(css(".pin")) == 0
  click(tab, "Pin all")
  expect drawn(tab) == first and tab.count(css(".pin")) == 15 and tab.is_disabled("Pin all")
  expect details(tab)[0] == "Every dog fits, and nothing overlaps. 15 are pinned."
  click(tab, "Toss again")
  expect drawn_dogs(tab) == dogs

  tossed = drawn(tab)
  click(tab, "Unpin all")
  expect drawn(tab) == tossed and details(tab)[0] == "Every dog fits, and nothing overlaps."
  click(tab, "Toss again")
  expect drawn_dogs(tab) != dogs
}

test "pins are the same in every tab and after a reload, don't show by the yard, and go at Start over" {
  set_time_limit(2m)
  one = open_saved(design_of(Toss { ..no_fillers, dogs: 3 }))
  (other, dogs) = (open_studio(), drawn(one))
  click(one, "Pin all")
  click(other, "Toss again")
  one.reload()
  for tab in [one, other] {
    settle(tab)
    expect tab.is_visible("Toss 2") and drawn(tab) == dogs and tab.count(css(".pin")) == 3
  }

  other.click("By the yard")
  expect drawn(other) == dogs and other.count(css(".pin")) == 0
  click(one, "Start over")
  expect one.count(css(".pin")) == 0 and one.is_disabled("Start over")
}

test "nothing can be pinned while another tile is being dealt" {
  set_time_limit(2m)
  tab = open_saved(design_of(Toss { ..no_fillers, dogs: 2 }))
  tab.click("Toss again")
  expect tab.is_disabled("Pin all")
  settle(tab)
  expect tab.is_enabled("Pin all")
}

fn enter(tab: BrowserTab, label: Str, text: Str) {
  tab.type(label, text)
  tab.press("enter")
  settle(tab)
}

fn place(tab: BrowserTab, across: F64, down: F64) {
  enter(tab, "Across in inches", "{across}")
  enter(tab, "Down in inches", "{down}")
}

fn pose_as(tab: BrowserTab, nap: Str) {
  tab.type("Its pose", nap)
  settle(tab)
}

fn notice(tab: BrowserTab) -> Text { tab.texts(css(".notice"))[0] }

test "a dog's fields move, turn, flip and pose it, and each change pins it" {
  set_time_limit(2m)
  tab = open_saved(design_of(Toss { ..no_fillers, dogs: 1 }))
  before = seen(tab)[0]
  expect tab.is_disabled("Flip") and tab.is_disabled("Pinned")
  choose(tab, 1)
  expect not tab.is_checked("Pinned") and tab.is_disabled("Undo")
  after = match each(0..6) {
    0 => {
      enter(tab, "Across in inches", "19")
      Seen { ..before, x: 14 }
    }
    1 => {
      enter(tab, "Turn in degrees", "-1")
      Seen { ..before, degrees: 359 }
    }
    2 => {
      slide(tab, [("Turn freely", 123)])
      Seen { ..before, degrees: 123 }
    }
    3 => {
      click(tab, "Turn back one degree")
      Seen { ..before, degrees: before.degrees - 1 }
    }
    4 => {
      click(tab, "Flip")
      Seen { ..before, is_mirrored: not before.is_mirrored }
    }
    else => {
      pose_as(tab, "Shrimp")
      Seen { ..before, plate: "#plate-5" }
    }
  }

  expect seen(tab) == [after] and tab.is_checked("Pinned") and tab.count(css(".pin")) == 1
  click(tab, "Undo")
  expect seen(tab) == [before] and tab.count(css(".pin")) == 0 and tab.is_disabled("Undo")
}

test "the unit after Across is set well apart from Down, on a phone too" {
  set_time_limit(2m)
  design = Design { toss: Toss { ..no_fillers, dogs: 1 } }
  tab = if each(false, true) {
    open_touch_screen(390, 800, design: design)
  } else {
    open_saved(design)
  }

  [across, down] = tab.bounding_boxes(css(".place label")) else panic("there are two fields")
  expect down.y == across.y and down.x - (across.x + across.width) >= 20.0
}

test "changes that come faster than the tile is packed all count" {
  set_time_limit(2m)
  tab = open_saved(design_of(Toss { ..no_fillers, dogs: 1 }))
  before = seen(tab)[0]
  choose(tab, 1)
  for label in ["Turn on one degree", "Turn on one degree", "Flip", "Pinned"] { tab.click(label) }
  expect tab.is_visible("Settling the dogs…")
  settle(tab)
  expect seen(tab)
    == [Seen { ..before, degrees: before.degrees + 2, is_mirrored: not before.is_mirrored }]
  expect tab.count(css(".pin")) == 0
}

test "pins wait while a dog shuffles aside, and the next change doesn't" {
  set_time_limit(2m)
  tab = open_saved(design_of(Toss { ..no_fillers, dogs: 2 }, naps: [:bagel]))
  under = seen(tab)[1]
  choose(tab, 1)
  for (label, cells) in [("Across in inches", under.x), ("Down in inches", under.y)] {
    tab.type(label, (F64(cells) * 18.0 / 256.0).to_fixed(1))
    tab.press("enter")
  }

  expect ["Pinned", "Pin all", "Unpin all"].all(label => tab.is_disabled(label))
  click(tab, "Flip")
  expect ["Pinned", "Pin all", "Unpin all"].all(label => tab.is_enabled(label))
  expect headlines(tab)[0] == "2 of 2" and not seen(tab).has(under)
}

test "a pin that a setting rules out is set aside, and comes back unless it's forgotten" {
  set_time_limit(5m)
  tab = open_saved(design_of(Toss { dogs: 2, dog_size: 20 }, naps: [:bagel]))
  choose(tab, 2)
  place(tab, 4.0, 9.0)
  choose(tab, 1)
  place(tab, 7.0, 9.0)
  [newer, older] = seen(tab) else panic("there are two dogs")
  expect (older.x, older.y, newer.x, newer.y) == (57, 128, 100, 128)

  tab.click("Toss")
  slide(tab, [("Dog size", 50)])
  expect headlines(tab)[0] == "2 of 2" and seen(tab).has(older) and not seen(tab).has(newer)
  expect details(tab)[0]
    .ends_with("1 is pinned. 1 pin is set aside for being too close to an older pin.")
  expect tab.texts(css(".needs-attention dt")).has("Dogs")
  tab.reload()
  tab.click("Toss")
  slide(tab, [("Dog size", 20)])
  expect seen(tab) == [newer, older] and details(tab)[0].ends_with("2 are pinned.")

  slide(tab, [("How many", 1)])
  expect seen(tab) == [older]
  expect details(tab)[0].ends_with("1 pin is set aside because older pins fill How many.")
  choose(tab, 1)
  click(tab, "Pinned")
  slide(tab, [("How many", 2)])
  expect details(tab)[0] == "Every dog fits, and nothing overlaps." and tab.count(css(".pin")) == 0
}

test "pins that are all set aside for one reason are counted once" {
  set_time_limit(2m)
  tab = open_studio()
  for label in ["Pin all", "Toss"] { click(tab, label) }
  slide(tab, [("How many", 10)])
  expect details(tab)[0]
    .ends_with("10 are pinned. 5 pins are set aside because older pins fill How many.")
}

test "a row and a missing pose that are made by hand are reported, and left alone" {
  set_time_limit(5m)
  tab = open_saved(design_of(Toss { dogs: 2 }, naps: [:bagel, :shrimp]))
  choose(tab, 1)
  place(tab, 4.0, 9.0)
  choose(tab, 2)
  pose_as(tab, "Bagel")
  place(tab, 13.0, 9.0)
  bagels = seen(tab)
  expect details(tab)[0] == "The tile has no Shrimp. Try unpinning a dog. 2 are pinned."
  expect details(tab)[2].starts_with("Found") and details(tab)[2].contains("1 row of one pose.")
  click(tab, "Toss again")
  expect seen(tab) == bagels and details(tab).all(detail => not detail.contains("toss"))

  pose_as(tab, "Shrimp")
  both = seen(tab)
  expect both == [bagels[0], Seen { ..bagels[1], plate: "#plate-1" }]
  expect details(tab).all(detail => not detail.contains("Shrimp") and not detail.contains("1 row"))
  tab.click("Poses")
  click(tab, "Shrimp")
  expect seen(tab).map(dog => dog.plate) == ["#plate-0", "#plate-0"] and seen(tab).has(bagels[0])
  expect details(tab)[0].ends_with("1 pin is set aside for a pose that's unticked.")
  click(tab, "Shrimp")
  expect seen(tab) == both
}

test "a typed change that a pinned dog is in the way of is refused, and the field goes back" {
  set_time_limit(2m)
  tab = open_saved(design_of(Toss { ..no_fillers, dogs: 2, dog_size: 20 }, naps: [:bagel]))
  choose(tab, 1)
  place(tab, 4.0, 9.0)
  choose(tab, 2)
  place(tab, 9.0, 9.0)
  before = seen(tab)
  enter(tab, "Across in inches", "5")
  expect seen(tab) == before and tab.value("Across in inches").to_float() == 9.0
  expect notice(tab) == "Not changed: a pinned dog is in the way."
  click(tab, "Toss again")
  expect notice(tab) == "Drag it, or use the arrow keys. A change pins it."
}

const cloth = ".tile-preview"

// Presses on a dog's middle, and takes that to a cell. The button stays down.
fn carry(tab: BrowserTab, dog: Seen, x: Int, y: Int) {
  tab.point_at(css(cloth), F64(dog.x), F64(dog.y))
  tab.pointer_down()
  tab.point_at(css(cloth), F64(x), F64(y))
}

fn drag(tab: BrowserTab, dog: Seen, x: Int, y: Int) {
  carry(tab, dog, x, y)
  tab.pointer_up()
  settle(tab)
}

fn press_at(tab: BrowserTab, x: Int, y: Int) {
  tab.point_at(css(cloth), F64(x), F64(y))
  tab.pointer_down()
  tab.pointer_up()
}

const one_small_dog = Design { toss: Toss { ..no_fillers, dogs: 1, dog_size: 20 } }

// It has all of a phone's frames, so that a flick can send the cloth gliding.
fn open_phone() -> BrowserTab {
  tab = open_touch_screen(390, 800, design: one_small_dog)
  tab.set_frame_rate(60)
  tab
}

test "a dog dragged past an edge comes in at the other, in one step" {
  set_time_limit(5m)
  tab = open_saved(one_small_dog)
  before = seen(tab)[0]
  carry(tab, before, 200, 100)
  expect attribute(tab, ".lifted", "transform").starts_with("translate(200 100)")
  tab.point_at(css(cloth), 256.0 + 14.2, 100.0)
  tab.pointer_up()
  settle(tab)
  moved = Seen { ..before, x: 14, y: 100 }
  expect seen(tab) == [moved] and drawn(tab).size == 2 and tab.is_checked("Pinned")

  for x in [14, 270] {
    choose(tab, 0)
    press_at(tab, 128, 200)
    expect tab.count(css(".lifted")) == 0
    press_at(tab, x, 100)
    expect tab.count(css(".lifted")) == 1 and tab.value("Chosen dog") == "0"
  }

  click(tab, "Undo")
  expect seen(tab) == [before] and tab.count(css(".pin")) == 0 and tab.is_disabled("Undo")
  click(tab, "Redo")
  tab.reload()
  settle(tab)
  expect seen(tab) == [moved] and tab.count(css(".pin")) == 1

  // Unpinning changes nothing on the cloth, so the files differ only if one has the pin.
  for label in ["Print", "Download SVG", "Unpin all", "Download SVG"] { click(tab, label) }
  [with_pin, without] = tab.downloads().map(file => file.body) else panic("there are two files")
  expect with_pin == without and drawn(tab).all(((_, transform)) => with_pin.contains(transform))
}

fn line_width(tab: BrowserTab, selector: Str) -> F64 {
  attribute(tab, selector, "stroke-width").to_float() else panic("a width is a number")
}

test "a chosen dog's ring shows outside its border, which goes with it and comes back at Undo" {
  set_time_limit(5m)
  tab = open_saved(lone_dog(toss: Toss { border: 3, bones: 1, socks: 1, balls: 1 }))
  (before, border) = (seen(tab)[0], "#plate-0 .dog-border")
  carry(tab, before, 142, 128)
  expect attribute(tab, ".lifted", "transform").starts_with("translate(142 128)")
  expect attribute(tab, ".lifted use", "href") == "#plate-0" and line_width(tab, border) == 7.2
  expect line_width(tab, ".left-behind") == 7.2

  // With no border, the ring is this much wider than the inked edge.
  expect (line_width(tab, ".ring") - 7.2).is_near(2.97, 0.01)
  expect line_width(tab, ".ring-shadow") > line_width(tab, ".ring")
  tab.pointer_up()
  settle(tab)
  expect seen(tab) == [Seen { ..before, x: 142 }] and line_width(tab, border) == 7.2
  click(tab, "Undo")
  expect seen(tab) == [before] and line_width(tab, border) == 7.2 and tab.is_disabled("Undo")
}

test "pins that a border leaves too close are set aside, and come back without it" {
  set_time_limit(2m)
  tab = open_studio()
  before = drawn(tab)
  for label in ["Pin all", "Print"] { click(tab, label) }
  slide(tab, [("Border", 3)])
  expect details(tab)[0].ends_with("set aside for being too close to an older pin.")
  slide(tab, [("Border", 0)])
  expect drawn(tab) == before and details(tab)[0].ends_with("15 are pinned.")
}

test "pressing on a dog chooses it for the arrow keys, and doesn't pin it" {
  set_time_limit(5m)
  tab = open_saved(design_of(Toss { ..no_fillers, dogs: 3 }, naps: [:big_stretch]))
  for number, dog in seen(tab) {
    press_at(tab, dog.x, dog.y)
    expect tab.value("Chosen dog") == "{number}" and tab.is_disabled("Undo")
  }

  last = seen(tab)[2]
  tab.press("down")
  settle(tab)
  expect seen(tab)[2] == Seen { ..last, y: (last.y + 1) % 256 }
}

test "a drag onto a pinned dog shows that it can't go there, is refused, and is no step" {
  set_time_limit(5m)
  tab = open_saved(design_of(Toss { dogs: 2, dog_size: 20 }, naps: [:bagel]))
  start = drawn(tab)
  drag(tab, seen(tab)[0], 4, 128)
  before = drawn(tab)
  carry(tab, seen(tab)[1], 128, 128)
  expect tab.count(css(".lifted")) == 1 and tab.count(css(".blocked")) == 0
  tab.point_at(css(cloth), 252.0, 128.0)
  expect tab.count(css(".blocked")) == 1
  expect notice(tab) == "It can't go there: a pinned dog is in the way."
  tab.pointer_up()
  settle(tab)
  expect notice(tab) == "Not changed: a pinned dog is in the way." and drawn(tab) == before
  click(tab, "Undo")
  expect drawn(tab) == start and tab.is_disabled("Undo")
}

test "a drag that's interrupted changes nothing" {
  set_time_limit(5m)
  tab = open_saved(one_small_dog)
  before = seen(tab)
  carry(tab, before[0], 128, 128)
  if each(true, false) { tab.press("escape") } else { tab.fire_event(css(cloth), "pointercancel") }
  tab.point_at(css(cloth), 100.0, 100.0)
  tab.pointer_up()
  expect seen(tab) == before and tab.is_disabled("Undo")
}

test "zoomed in, bare cloth pans and a dog doesn't" {
  set_time_limit(5m)
  tab = open_saved(one_small_dog)
  drag(tab, seen(tab)[0], 128, 128)
  tab.click("Zoom in")
  test_tabs.wait(1s)
  (dog, frame) = (seen(tab)[0], tab.bounding_box(css(cloth)))
  drag(tab, dog, 150, 140)
  expect seen(tab) == [Seen { ..dog, x: 150, y: 140 }] and tab.bounding_box(css(cloth)) == frame
  drag(tab, Seen { ..dog, x: 90, y: 90 }, 110, 100)
  expect seen(tab) == [Seen { ..dog, x: 150, y: 140 }] and tab.bounding_box(css(cloth)).x > frame.x
}

// Presses a key, such as Tab, until the focus gets to a control.
fn go_to(tab: BrowserTab, label: Str, key: Str = "tab") {
  for _ in 0..60 {
    if tab.is_focused(label) { return }
    tab.press(key)
  }

  panic("the keyboard can't reach a control")
}

test "the keyboard alone can choose, move, turn, flip, pose and unpin a dog" {
  set_time_limit(5m)
  tab = open_saved(one_small_dog)
  before = seen(tab)[0]
  go_to(tab, "Chosen dog")
  tab.press("down")
  go_to(tab, "Move the chosen dog with the arrow keys", key: "shift+tab")
  for key in ["right", "right", "shift+up"] { tab.press(key) }
  for (label, key) in [("Its pose", "down"), ("Flip", "enter"), ("Turn in degrees", "up")] {
    go_to(tab, label)
    tab.press(key)
    settle(tab)
    expect tab.is_focused(label)
  }

  go_to(tab, "Pinned", key: "shift+tab")
  expect tab.count(css(".pin")) == 1
  tab.press("space")
  settle(tab)
  expect tab.count(css(".pin")) == 0
    and seen(tab) == [
      Seen {
        plate: "#plate-1",
        x: (before.x + 2) % 256,
        y: (before.y + 246) % 256,
        degrees: before.degrees + 1,
        is_mirrored: not before.is_mirrored,
      },
    ]
}

test "a finger can do the same on a phone, and the page doesn't scroll as it drags" {
  set_time_limit(5m)
  tab = open_phone()
  (before, frame) = (seen(tab)[0], tab.bounding_box(css(cloth)))
  tab.finger_down(css(cloth), F64(before.x), F64(before.y))
  tab.finger_move(css(cloth), F64(before.x), 250.0)
  tab.finger_move(css(cloth), F64(before.x), 10.0)
  tab.finger_up()
  settle(tab)
  expect tab.bounding_box(css(cloth)) == frame and seen(tab) == [Seen { ..before, y: 10 }]
  for label in ["Turn on one degree", "Flip"] { tab.tap(label) }
  pose_as(tab, "Roach")
  tab.tap("Pinned")
  settle(tab)
  expect tab.count(css(".pin")) == 0
    and seen(tab) == [
      Seen {
        plate: "#plate-1",
        x: before.x,
        y: 10,
        degrees: before.degrees + 1,
        is_mirrored: not before.is_mirrored,
      },
    ]

  boxes = tab.bounding_boxes(css(".arranging :is(button, input, select)"))
  expect boxes.all(box => 0.0 <= box.x and box.x + box.width <= 390.0)

  // From bare cloth it still does.
  top = tab.bounding_box(css(cloth)).y
  tab.finger_down(css(cloth), F64((before.x + 128) % 256), 200.0)
  tab.finger_move(css(cloth), F64((before.x + 128) % 256), 60.0)
  tab.finger_up()
  expect tab.bounding_box(css(cloth)).y < top
}

test "a second finger doesn't disturb a drag, and two that land together pinch" {
  set_time_limit(5m)
  tab = open_phone()
  (before, frame) = (seen(tab)[0], tab.bounding_box(css(cloth)))
  tab.finger_down(css(cloth), F64(before.x), F64(before.y))
  tab.finger_move(css(cloth), 128.0, 128.0)
  tab.finger_down(css(cloth), 30.0, 30.0, finger: 2)
  tab.finger_move(css(cloth), 10.0, 60.0, finger: 2)
  tab.finger_up(finger: 2)
  tab.finger_move(css(cloth), 120.0, 130.0)
  tab.finger_up()
  settle(tab)
  moved = [Seen { ..before, x: 120, y: 130 }]
  expect seen(tab) == moved and tab.bounding_box(css(cloth)) == frame

  (first, second) = each((120.0, 60.0), (60.0, 120.0))
  tab.finger_down(css(cloth), first, 130.0)
  tab.finger_down(css(cloth), second, 130.0, finger: 2)
  tab.finger_move(css(cloth), 2.0 * second - first, 130.0, finger: 2)
  for finger in [1, 2] { tab.finger_up(finger: finger) }
  settle(tab)
  expect seen(tab) == moved and tab.bounding_box(css(cloth)).width > 1.5 * frame.width
}

test "a finger that flicks a dog leaves the zoomed cloth still" {
  set_time_limit(5m)
  tab = open_phone()
  choose(tab, 1)
  place(tab, 9.0, 11.0)
  tab.tap("Zoom in")
  test_tabs.wait(1s)

  // A test's finger scrolls its target into view first, so the cloth is measured after that.
  dog = seen(tab)[0]
  tab.finger_down(css(cloth), F64(dog.x), F64(dog.y))
  frame = tab.bounding_box(css(cloth))
  tab.finger_move(css(cloth), 180.0, 180.0)
  tab.finger_up()
  test_tabs.wait(1s)
  settle(tab)
  expect seen(tab) == [Seen { ..dog, x: 180, y: 180 }] and tab.bounding_box(css(cloth)) == frame
}

test "a dog that's dropped where only fillers are moves no other, and the gaps are numbered afresh" {
  set_time_limit(5m)
  tab = open_saved(design_of(Toss { ..no_fillers, dogs: 8, balls: 12 }))
  [first, second, ..] = seen(tab) else panic("there are eight dogs")
  drag(tab, first, second.x, second.y)
  expect seen(tab).has(Seen { ..first, x: second.x, y: second.y }) and headlines(tab)[0] == "8 of 8"

  // The balls have gone into the place that the first dog left.
  (before, fillers) = (seen(tab), drawn(tab).filter(((plate, _)) => plate == "#plate-8"))
  dropped = Seen { ..first, x: second.x, y: second.y }
  drag(tab, dropped, first.x, first.y)
  expect seen(tab) == before.map(dog => if dog == dropped { first } else { dog })
  expect not fillers.all(ball => drawn(tab).has(ball))
  tab.click("Number the gaps")
  radii = List.filled_by(
    12,
    at => attribute(tab, ".gap-mark:nth-child({at + 1}) circle", "r").to_float()
      else panic("a radius is a number"),
  )
  expect radii == radii.sorted().reversed()
}

// Taps a place on the usual 18 in tile, and pauses so that the next isn't a double tap, which
// zooms.
fn tap_cloth(tab: BrowserTab, across: F64, down: F64) {
  tab.finger_down(css(cloth), across * 256.0 / 18.0, down * 256.0 / 18.0)
  tab.finger_up()
  test_tabs.wait(600ms)
  settle(tab)
}

// What the fields say of the chosen dog.
fn fields(tab: BrowserTab) -> List<Text> {
  ["Its pose", "Across in inches", "Down in inches", "Turn in degrees"].map(
    label => tab.value(label)
  )
}

test "a number that's typed for one dog goes to it when a finger taps another" {
  set_time_limit(5m)
  (width, height) = each((390, 844), (1400, 900))
  tab = open_touch_screen(width, height)
  tap_cloth(tab, 14.6, 5.8)
  enter(tab, "Across in inches", "9")
  entered = drawn(tab)
  click(tab, "Undo")

  tap_cloth(tab, 14.6, 5.8)
  tab.type("Across in inches", "9")
  tap_cloth(tab, 14.6, 9.7)
  expect fields(tab)[..3] == ["shrimp", "14.6", "9.7"] and not tab.is_checked("Pinned")
  expect drawn(tab) == entered and tab.count(css(".pin")) == 1
  tap_cloth(tab, 9.0, 5.8)
  expect fields(tab) == ["flat_out", "9", "5.8", "181"] and tab.is_checked("Pinned")
  click(tab, "Undo")

  tap_cloth(tab, 14.6, 5.8)
  tab.type("Turn in degrees", "190")
  tap_cloth(tab, 3.9, 16.4)
  expect fields(tab) == ["flat_out", "3.9", "16.4", "139"] and not tab.is_checked("Pinned")
  tap_cloth(tab, 14.6, 5.8)
  expect fields(tab) == ["flat_out", "14.6", "5.8", "190"] and tab.is_checked("Pinned")
}

test "a typed number that's refused as a finger taps another dog moves nothing, and loses no pin" {
  set_time_limit(5m)
  tab = open_touch_screen(390, 844)
  for label in ["Pin all", "Toss"] { click(tab, label) }
  slide(tab, [("How many", 10)])
  before = drawn(tab)
  tap_cloth(tab, 14.6, 5.8)
  tab.type("Across in inches", "9")
  tap_cloth(tab, 10.5, 7.2)
  expect drawn(tab) == before and fields(tab)[..3] == ["bagel", "10.5", "7.2"]
  expect details(tab)[0]
    .ends_with("10 are pinned. 5 pins are set aside because older pins fill How many.")
}

// Two loose dogs, at 4.5 in across and down, and at 13.5.
fn two_dogs() -> Design {
  design = Design { toss: Toss { ..no_fillers, dogs: 2, dog_size: 20 } }
  dogs = [dog_at(:bagel, 64, 64), dog_at(:shrimp, 192, 192, degrees: 90)]
  Design { ..design, arrangement: arranged(design.order(), dogs, []).arrangement }
}

// The things that a finger can go on to from a field.
type Next =
  | other_dog
  | same_dog
  | other_dog_dragged
  | bare_cloth
  | button
  | preview
  | ring
  | turn_slider
  | lost_turn
  | other_slider

fn go_on(tab: BrowserTab, next: Next) {
  match next {
    :other_dog => tap_cloth(tab, 13.5, 13.5)
    :same_dog => tap_cloth(tab, 4.5, 4.5)
    :other_dog_dragged => {
      tab.finger_down(css(cloth), 192.0, 192.0)
      tab.finger_move(css(cloth), 192.0, 128.0)
      tab.finger_up()
    }
    :bare_cloth => tap_cloth(tab, 13.5, 4.5)
    :button => tab.tap("Flip")
    :preview => for label in ["By the yard", "One tile"] { tab.tap(label) }
    :ring => {
      tab.finger_down("Nose", 4.0, 4.0)
      tab.finger_move(css(".pose-editor"), 0.0, -50.0)
      tab.finger_up()
    }
    :turn_slider => tab.tap("Turn freely")
    :lost_turn => {
      tab.finger_down("Turn freely", 60.0, 10.0)
      tab.finger_move("Turn freely", 100.0, 10.0)
      tab.cancel_touch()
    }
    :other_slider => {
      tab.finger_down("Legs", 90.0, 10.0)
      tab.finger_move("Legs", 30.0, 10.0)
      tab.finger_up()
    }
  }

  settle(tab)
}

test "whatever a finger goes on to, a typed number does just what it does after Enter" {
  set_time_limit(5m)
  (label, number) =
    each(("Across in inches", "7"), ("Down in inches", "7"), ("Turn in degrees", "40"))
  next = each(Next.all)
  [entered, left] = ["entered", "left"].map(browser => {
    tab = open_touch_screen(1400, 900, design: two_dogs(), browser: browser)
    tab.set_reduced_motion(true)
    if next == :ring { tab.tap("Poses") }
    tap_cloth(tab, 4.5, 4.5)
    if browser == "entered" { enter(tab, label, number) } else { tab.type(label, number) }
    go_on(tab, next)

    // The number is a step of its own, too.
    outcome = (stored_design(tab), fields(tab))
    click(tab, "Undo")
    (outcome, stored_design(tab), tab.is_enabled("Undo"))
  }) else panic("there are two tabs")

  expect left == entered
}

test "a row of pinned dogs is blamed on the pins, and one with a loose dog isn't" {
  set_time_limit(5m)
  tab = open_studio()
  choose(tab, 1)
  enter(tab, "Down in inches", "7.4")
  expect details(tab)[2] == "Found 1 row of one pose. Try fewer dogs or another toss."
  press_at(tab, 94, 105)
  expect fields(tab)[..3] == ["flat_out", "6.6", "7.4"]
  click(tab, "Pinned")
  advice = "1 row of one pose. Try moving or unpinning a dog in the pinned row."
  expect details(tab)[2] == "Found {advice}"
  click(tab, "Toss again")
  expect details(tab)[2] == "Couldn't break up {advice}"

  for label in ["Undo", "Pinned", "Toss again"] { click(tab, label) }
  expect headlines(tab)[2] == "None" and tab.count(css(".pin")) == 1
}

test "a pose that too few loose dogs are left for is blamed on the pins" {
  set_time_limit(5m)
  tab = open_saved(design_of(Toss { ..no_fillers, dogs: 6 }, naps: [:bagel]))
  click(tab, "Pin all")
  choose(tab, 1)
  for label in ["Pinned", "Poses", "Roach", "Shrimp"] { click(tab, label) }
  expect details(tab)[0] == "The tile has no Shrimp. Try unpinning a dog. 5 are pinned."

  choose(
    tab,
    tab.texts(css("[aria-label='Chosen dog'] option")).find_where(it => it.ends_with("Bagel"))
      else panic("there's a Bagel"),
  )
  for label in ["Pinned", "Toss again"] { click(tab, label) }
  expect details(tab)[0] == "Every dog fits, and nothing overlaps. 4 are pinned."
}
