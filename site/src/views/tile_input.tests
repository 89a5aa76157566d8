// A mouse, fingers and keys on the cloth.
import test_tabs { BrowserTab, css }
import ../helpers {
  Seen, attribute, choose, click, design_of, drawn, open_laptop, open_saved, open_touch_screen,
  seen, settle,
}
import ../packing/helpers as packing { no_fillers }
import ../packing/order { Toss }
import ./helpers as arranging {
  carry, cloth, drag, enter, fields, one_small_dog, place, pose_as, press_at,
}

with test_tabs

// It has all of a phone's frames, so that a flick can send the cloth gliding.
fn open_phone() -> BrowserTab {
  tab = open_touch_screen(390, 800, design: one_small_dog)
  tab.set_frame_rate(60)
  tab
}

test "pressing on a dog chooses it for the arrow keys, and doesn't pin it" {
  set_time_limit(5m)
  tab = open_saved(design_of(Toss { ..no_fillers, dogs: 3 }, naps: [:big_stretch]))
  for number, dog in seen(tab) {
    press_at(tab, dog.x, dog.y)
    expect tab.value("Chosen dog") == "{number}" and tab.is_disabled("Undo")
  }

  last = seen(tab)[2]
  tab.press("down")
  settle(tab)
  expect seen(tab)[2] == Seen { ..last, y: (last.y + 1) % 256 }
}

test "a press that slips a little only chooses a dog, and a finger may slip further than a mouse" {
  set_time_limit(5m)
  (is_touch, pixels, across) =
    each((false, 2.0, "14.6"), (false, 6.0, "14.8"), (true, 6.0, "14.6"), (true, 20.0, "15.4"))
  tab = if is_touch { open_touch_screen(1400, 900) } else { open_laptop() }

  // The preview is 300 cells high, and Dog 1 is on the cell at 208 and 82.
  x = 208.0 + pixels * 300.0 / tab.bounding_box(css(cloth)).height
  if is_touch {
    tab.finger_down(css(cloth), 208.0, 82.0)
    tab.finger_move(css(cloth), x, 82.0)
    tab.finger_up()
  } else {
    tab.point_at(css(cloth), 208.0, 82.0)
    tab.pointer_down()
    tab.point_at(css(cloth), x, 82.0)
    tab.pointer_up()
  }

  settle(tab)
  has_moved = across != "14.6"
  expect fields(tab) == ["flat_out", across, "5.8", "181"]
  expect tab.is_checked("Pinned") == has_moved and tab.is_enabled("Undo") == has_moved
}

test "an arrow key with Alt, Ctrl or Meta moves no dog, and nor does an emptied field" {
  set_time_limit(2m)
  tab = open_laptop()
  press_at(tab, 208, 82)
  expect tab.is_focused("Move the chosen dog with the arrow keys")
  for key in ["alt+down", "ctrl+down", "meta+down"] { tab.press(key) }
  enter(tab, "Across in inches", "")
  expect fields(tab) == ["flat_out", "14.6", "5.8", "181"]
  expect not tab.is_checked("Pinned") and tab.is_disabled("Undo")
}

test "a dog dragged past an edge comes in at the other, in one step" {
  set_time_limit(5m)
  tab = open_saved(one_small_dog)
  before = seen(tab)[0]
  carry(tab, before, 200, 100)
  expect attribute(tab, ".lifted", "transform").starts_with("translate(200 100)")
  tab.point_at(css(cloth), 256.0 + 14.2, 100.0)
  tab.pointer_up()
  settle(tab)
  moved = Seen { ..before, x: 14, y: 100 }
  expect seen(tab) == [moved] and drawn(tab).size == 2 and tab.is_checked("Pinned")

  for x in [14, 270] {
    choose(tab, 0)
    press_at(tab, 128, 200)
    expect tab.count(css(".lifted")) == 0
    press_at(tab, x, 100)
    expect tab.count(css(".lifted")) == 1 and tab.value("Chosen dog") == "0"
  }

  click(tab, "Undo")
  expect seen(tab) == [before] and tab.count(css(".pin")) == 0 and tab.is_disabled("Undo")
  click(tab, "Redo")
  tab.reload()
  settle(tab)
  expect seen(tab) == [moved] and tab.count(css(".pin")) == 1

  // Unpinning changes nothing on the cloth, so the files differ only if one has the pin.
  for label in ["Print", "Download SVG", "Unpin all", "Download SVG"] { click(tab, label) }
  [with_pin, without] = tab.downloads().map(file => file.body) else panic("there are two files")
  expect with_pin == without and drawn(tab).all(((_, transform)) => with_pin.contains(transform))
}

test "a drag that's interrupted changes nothing" {
  set_time_limit(5m)
  tab = open_saved(one_small_dog)
  before = seen(tab)
  carry(tab, before[0], 128, 128)
  if each(true, false) { tab.press("escape") } else { tab.fire_event(css(cloth), "pointercancel") }
  tab.point_at(css(cloth), 100.0, 100.0)
  tab.pointer_up()
  expect seen(tab) == before and tab.is_disabled("Undo")
}

test "zoomed in, bare cloth pans and a dog doesn't" {
  set_time_limit(5m)
  tab = open_saved(one_small_dog)
  drag(tab, seen(tab)[0], 128, 128)
  tab.click("Zoom in")
  test_tabs.wait(1s)
  (dog, frame) = (seen(tab)[0], tab.bounding_box(css(cloth)))
  drag(tab, dog, 150, 140)
  expect seen(tab) == [Seen { ..dog, x: 150, y: 140 }] and tab.bounding_box(css(cloth)) == frame
  drag(tab, Seen { ..dog, x: 90, y: 90 }, 110, 100)
  expect seen(tab) == [Seen { ..dog, x: 150, y: 140 }] and tab.bounding_box(css(cloth)).x > frame.x
}

test "a finger can do the same on a phone, and the page doesn't scroll as it drags" {
  set_time_limit(5m)
  tab = open_phone()
  (before, frame) = (seen(tab)[0], tab.bounding_box(css(cloth)))
  tab.finger_down(css(cloth), F64(before.x), F64(before.y))
  tab.finger_move(css(cloth), F64(before.x), 250.0)
  tab.finger_move(css(cloth), F64(before.x), 10.0)
  tab.finger_up()
  settle(tab)
  expect tab.bounding_box(css(cloth)) == frame and seen(tab) == [Seen { ..before, y: 10 }]
  for label in ["Turn on one degree", "Flip"] { tab.tap(label) }
  pose_as(tab, "Roach")
  tab.tap("Pinned")
  settle(tab)
  expect tab.count(css(".pin")) == 0
    and seen(tab) == [
      Seen {
        plate: "#plate-1",
        x: before.x,
        y: 10,
        degrees: before.degrees + 1,
        is_mirrored: not before.is_mirrored,
      },
    ]

  boxes = tab.bounding_boxes(css(".arranging :is(button, input, select)"))
  expect boxes.all(box => 0.0 <= box.x and box.x + box.width <= 390.0)

  // From bare cloth it still does.
  top = tab.bounding_box(css(cloth)).y
  tab.finger_down(css(cloth), F64((before.x + 128) % 256), 200.0)
  tab.finger_move(css(cloth), F64((before.x + 128) % 256), 60.0)
  tab.finger_up()
  expect tab.bounding_box(css(cloth)).y < top
}

test "a second finger doesn't disturb a drag, and two that land together pinch" {
  set_time_limit(5m)
  tab = open_phone()
  (before, frame) = (seen(tab)[0], tab.bounding_box(css(cloth)))
  tab.finger_down(css(cloth), F64(before.x), F64(before.y))
  tab.finger_move(css(cloth), 128.0, 128.0)
  tab.finger_down(css(cloth), 30.0, 30.0, finger: 2)
  tab.finger_move(css(cloth), 10.0, 60.0, finger: 2)
  tab.finger_up(finger: 2)
  tab.finger_move(css(cloth), 120.0, 130.0)
  tab.finger_up()
  settle(tab)
  moved = [Seen { ..before, x: 120, y: 130 }]
  expect seen(tab) == moved and tab.bounding_box(css(cloth)) == frame

  (first, second) = each((120.0, 60.0), (60.0, 120.0))
  tab.finger_down(css(cloth), first, 130.0)
  tab.finger_down(css(cloth), second, 130.0, finger: 2)
  tab.finger_move(css(cloth), 2.0 * second - first, 130.0, finger: 2)
  for finger in [1, 2] { tab.finger_up(finger: finger) }
  settle(tab)
  expect seen(tab) == moved and tab.bounding_box(css(cloth)).width > 1.5 * frame.width
}

test "a finger that flicks a dog leaves the zoomed cloth still" {
  set_time_limit(5m)
  tab = open_phone()
  choose(tab, 1)
  place(tab, 9.0, 11.0)
  tab.tap("Zoom in")
  test_tabs.wait(1s)

  // A test's finger scrolls its target into view first, so the cloth is measured after that.
  dog = seen(tab)[0]
  tab.finger_down(css(cloth), F64(dog.x), F64(dog.y))
  frame = tab.bounding_box(css(cloth))
  tab.finger_move(css(cloth), 180.0, 180.0)
  tab.finger_up()
  test_tabs.wait(1s)
  settle(tab)
  expect seen(tab) == [Seen { ..dog, x: 180, y: 180 }] and tab.bounding_box(css(cloth)) == frame
}
