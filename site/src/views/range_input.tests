import test_tabs { BrowserTab, css }
import ../helpers {
  choose, drawn, lone_dog, make_history, open_touch_screen, settle, stored_design, timeline,
}
import ../packing/helpers as packing { arranged, dog_at }

with test_tabs

const parts = ["Dog", "Toss", "Print", "One tile", "By the yard"]

// Opens a panel or a preview, and finds its sliders, so that any which are added later are tried.
fn sliders_of(tab: BrowserTab, part: Str) -> List<Text> {
  tab.click(part)
  if part == "One tile" { choose(tab, 1) }
  within = if part is "One tile" | "By the yard" { ".stage" } else { ".sidebar" }
  var labels = tab.texts(css("{within} label:has([type='range'])"))
  if part == "One tile" { labels.push("Turn freely") }
  expect labels.size == tab.count(css("{within} [type='range']")) and not labels.is_empty()
  labels
}

// A part of the way along a slider that's far from where it's set.
fn far_end(tab: BrowserTab, label: Str) -> F64 {
  [least, most] = ["min", "max"].filter_map(name => tab.attribute(label, name)?.to_int())
    else panic("a slider has two ends")
  setting = tab.value(label).to_int() else panic("a slider holds a number")
  if setting - least > most - setting { 0.05 } else { 0.95 }
}

// Scrolls a slider toward the middle of the window, puts a finger this much of the way along it,
// and returns where that is.
fn touch(tab: BrowserTab, label: Str, part: F64) -> (F64, F64) {
  tab.hover(label)
  tab.scroll_by(label, 0.0, tab.bounding_box(label).y - 400.0)
  box = tab.bounding_box(label)
  (x, y) = (box.width * part, box.height / 2.0)
  tab.finger_down(label, x, y)
  (x, y)
}

// Swipes from a tenth of the way along a slider, and returns how far the page scrolled.
fn swipe(tab: BrowserTab, label: Str, down: F64) -> F64 {
  (x, y) = touch(tab, label, 0.1)
  before = tab.bounding_box(label).y
  tab.finger_move(label, x, y + down)
  tab.finger_up()
  settle(tab)
  tab.bounding_box(label).y - before
}

type Gesture = swipe_up | swipe_down | lost_touch | lost_drag

test "a swipe up from Turn scrolls, and neither turns nor pins the dog" {
  set_time_limit(2m)
  tab = open_touch_screen(390, 844)
  choose(tab, 1)
  expect swipe(tab, "Turn freely", -150.0) < -100.0
  expect tab.value("Turn in degrees") == "181" and tab.value("Turn freely") == "181"
  expect not tab.is_checked("Pinned") and tab.is_disabled("Undo")
}

test "a swipe down from Legs only scrolls, and a tap or a drag still sets it" {
  set_time_limit(5m)
  tab = open_touch_screen(390, 844)
  before = drawn(tab)
  for label in ["Pin all", "Undo"] { tab.tap(label) }
  expect swipe(tab, "Legs", 150.0) > 100.0
  expect tab.value("Legs") == "80" and drawn(tab) == before
  tab.tap("Redo")
  settle(tab)
  expect tab.count(css(".pin")) == 15

  tab.tap("Legs")
  expect tab.value("Legs") == "50"
  (x, y) = touch(tab, "Legs", 0.5)
  tab.finger_move("Legs", x - 30.0, y)
  tab.finger_up()
  expect tab.value("Legs").to_int() is some(legs) and legs < 30
  tab.tap("Undo")
  expect tab.value("Legs") == "50"
}

test "a swipe or a lost touch on any slider leaves the design, the tile, Undo and Redo alone" {
  set_time_limit(10m)
  tab = open_touch_screen(390, 844, design: lone_dog())
  (history, tile) = (make_history(tab), drawn(tab))
  for label in sliders_of(tab, each(parts)) {
    (setting, part) = (tab.value(label), far_end(tab, label))
    for gesture in Gesture.all {
      (x, y) = touch(tab, label, part)
      expect tab.count(css(".packing")) == 0
      match gesture {
        :swipe_up => tab.finger_move(label, x + 4.0, y - 60.0)
        :swipe_down => tab.finger_move(label, x - 4.0, y + 60.0)
        :lost_touch => {}
        :lost_drag => {
          tab.finger_move(label, x + if part < 0.5 { 20.0 } else { -20.0 }, y)
          expect tab.value(label) != setting
        }
      }

      if gesture is :swipe_up | :swipe_down { tab.finger_up() } else { tab.cancel_touch() }
      settle(tab)
      expect tab.value(label) == setting and stored_design(tab) == history.now
    }
  }

  expect drawn(tab) == tile and timeline(tab) == history
}

test "a finger's tap or drag sets any slider, in one step" {
  set_time_limit(10m)
  tab = open_touch_screen(390, 844, design: lone_dog())
  for label in sliders_of(tab, each(parts)) {
    for is_drag in [false, true] {
      (setting, part) = (tab.value(label), far_end(tab, label))
      (_, y) = touch(tab, label, if is_drag { 1.0 - part } else { part })
      if is_drag {
        tab.finger_move(label, tab.bounding_box(label).width * part, y)
      }

      tab.finger_up()
      settle(tab)
      expect far_end(tab, label) != part and stored_design(tab) != lone_dog()
      tab.click("Undo")
      settle(tab)
      if label == "Turn freely" { choose(tab, 1) }
      expect tab.value(label) == setting and tab.is_disabled("Undo")
    }
  }
}

test "a finger that lands on Turn while it's disabled turns no dog" {
  set_time_limit(2m)
  var design = lone_dog()
  design.arrangement =
    arranged(design.order(), [dog_at(:flat_out, 128, 128, degrees: 90)], [0]).arrangement
  tab = open_touch_screen(1400, 900, design: design)
  choose(tab, 1)
  tab.click("Toss again")
  expect tab.is_disabled("Turn freely")
  (slider, row) = (tab.bounding_box("Turn freely"), tab.bounding_box(css(".turning")))
  tab.finger_down(css(".turning"), slider.x - row.x + slider.width / 2.0, row.height / 2.0)
  settle(tab)
  tab.finger_up()
  expect tab.value("Turn in degrees") == "90"
}
