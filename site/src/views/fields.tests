import test_tabs { BrowserTab, css }
import ../helpers { drawn, open_touch_screen, settle }

with test_tabs

fn choose_first_dog(tab: BrowserTab) {
  tab.type("Chosen dog", tab.texts(css("[aria-label='Chosen dog'] option"))[1])
}

// Scrolls a slider toward the middle of the window, puts a finger this much of the way along it,
// and returns where that is.
fn touch(tab: BrowserTab, label: Str, part: F64) -> (F64, F64) {
  tab.hover(label)
  tab.scroll_by(label, 0.0, tab.bounding_box(label).y - 400.0)
  box = tab.bounding_box(label)
  (x, y) = (box.width * part, box.height / 2.0)
  tab.finger_down(label, x, y)
  (x, y)
}

// Swipes from a tenth of the way along a slider, and returns how far the page scrolled.
fn swipe(tab: BrowserTab, label: Str, down: F64) -> F64 {
  (x, y) = touch(tab, label, 0.1)
  before = tab.bounding_box(label).y
  tab.finger_move(label, x, y + down)
  tab.finger_up()
  settle(tab)
  tab.bounding_box(label).y - before
}

test "a swipe up from Turn scrolls, and neither turns nor pins the dog" {
  set_time_limit(2m)
  tab = open_touch_screen(390, 844)
  choose_first_dog(tab)
  expect swipe(tab, "Turn freely", -150.0) < -100.0
  expect tab.value("Turn in degrees") == "181" and tab.value("Turn freely") == "181"
  expect not tab.is_checked("Pinned") and tab.is_disabled("Undo")
}

test "a swipe down from Legs only scrolls, and a tap or a drag still sets it" {
  set_time_limit(5m)
  tab = open_touch_screen(390, 844)
  before = drawn(tab)
  for label in ["Pin all", "Undo"] { tab.tap(label) }
  expect swipe(tab, "Legs", 150.0) > 100.0
  expect tab.value("Legs") == "80" and drawn(tab) == before
  tab.tap("Redo")
  settle(tab)
  expect tab.count(css(".pin")) == 15

  tab.tap("Legs")
  expect tab.value("Legs") == "50"
  (x, y) = touch(tab, "Legs", 0.5)
  tab.finger_move("Legs", x - 30.0, y)
  tab.finger_up()
  expect tab.value("Legs").to_int() is some(legs) and legs < 30
  tab.tap("Undo")
  expect tab.value("Legs") == "50"
}
