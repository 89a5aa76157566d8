import test_tabs { BrowserTab, css }
import ../design { Design }
import ../dog/pose { Nap }
import ../helpers {
  drawn, lone_dog, make_history, open_laptop, open_saved, open_studio, settle, stored_design,
  timeline,
}

with test_tabs

const editor = css(".pose-editor")

fn open_poses() -> BrowserTab {
  tab = open_studio()
  tab.set_reduced_motion(true)
  tab.click("Poses")
  tab
}

// The center of a handle, as it's laid out on the screen, in the editor's own units.
fn handle_at(tab: BrowserTab, label: Str) -> (F64, F64) {
  (ring, frame) = (tab.bounding_box(label), tab.bounding_box(editor))
  (x, y) = (ring.x + ring.width / 2.0 - frame.x, ring.y + ring.height / 2.0 - frame.y)
  ((x / frame.width - 0.5) * 176.0, (y / frame.height - 0.5) * 126.0)
}

// Presses on a ring and pulls it, by default straight up. The button stays down.
fn pull(tab: BrowserTab, label: Str, across: F64 = 0.0, down: F64 = -14.0) {
  (x, y) = handle_at(tab, label)
  tab.point_at(editor, x, y)
  tab.pointer_down()
  tab.point_at(editor, x + across, y + down)
}

fn pull_by_finger(tab: BrowserTab, label: Str) {
  (x, y) = handle_at(tab, label)
  tab.finger_down(editor, x, y)
  tab.finger_move(editor, x, y - 14.0)
}

fn pull_nose(tab: BrowserTab, nap: Str) {
  tab.click("Adjust {nap}")
  pull(tab, "Nose")
  tab.pointer_up()
  settle(tab)
}

fn is_adjusted(tab: BrowserTab, nap: Str) -> Bool {
  tab.click("Adjust {nap}")
  tab.is_enabled("Reset pose")
}

type Mishap = escape | escape_after_key | lost_touch | lost_touch_after_stray_finger

// The drag lasts long enough for a new tile to be packed.
fn spoil_drag(tab: BrowserTab, mishap: Mishap) {
  before = tab.attribute("Nose", "cy")
  is_by_mouse = mishap is :escape | :escape_after_key
  if is_by_mouse { pull(tab, "Nose") } else { pull_by_finger(tab, "Nose") }
  settle(tab)
  expect tab.attribute("Nose", "cy") != before
  if mishap == :escape_after_key { tab.press("shift") }
  if mishap == :lost_touch_after_stray_finger {
    tab.finger_down(css("#posing-hint"), 5.0, 5.0, finger: 2)
    tab.finger_up(finger: 2)
  }

  if is_by_mouse {
    tab.press("escape")
    tab.pointer_up()
  } else {
    tab.cancel_touch()
  }

  settle(tab)
  expect tab.attribute("Nose", "cy") == before
}

test "a paw follows the pointer until it's let go" {
  set_time_limit(2m)
  tab = open_poses()
  (x, y) = handle_at(tab, "Upper hind paw")
  pull(tab, "Upper hind paw", across: -14.0, down: 5.0)
  (held_x, held_y) = handle_at(tab, "Upper hind paw")
  expect held_x.is_near(x - 14.0, 1.4) and held_y.is_near(y + 5.0, 1.4)
  tab.pointer_up()
  dropped = tab.attribute("Upper hind paw", "cx")
  tab.point_at(editor, x + 10.0, y)
  expect tab.attribute("Upper hind paw", "cx") == dropped and tab.is_enabled("Reset pose")
}

test "a drag that's interrupted is undone" {
  set_time_limit(2m)
  tab = open_poses()
  (x, y) = handle_at(tab, "Nose")
  pull(tab, "Nose")
  expect tab.is_enabled("Reset pose")
  if each(true, false) { tab.press("escape") } else { tab.fire_event("Nose", "pointercancel") }
  tab.point_at(editor, x, y - 19.0)
  expect tab.is_disabled("Reset pose")
}

test "a whole drag is one step to undo, and so is a reset" {
  set_time_limit(2m)
  tab = open_poses()
  pull_by_finger(tab, "Nose")
  tab.finger_up()
  dropped = tab.attribute("Nose", "cy")
  tab.click("Reset pose")
  tab.click("Undo")
  expect tab.attribute("Nose", "cy") == dropped and tab.is_enabled("Reset pose")
  tab.click("Undo")
  expect tab.is_disabled("Reset pose") and tab.is_disabled("Undo")
}

test "a drag is saved only once it's let go" {
  set_time_limit(2m)
  tab = open_laptop()
  tab.set_reduced_motion(true)
  tab.click("Poses")
  pull(tab, "Nose")
  settle(tab)
  expect tab.is_enabled("Reset pose") and stored_design(tab) == Design {}
  tab.pointer_up()
  expect stored_design(tab).poses.pose(:roach) != Nap.roach.pose()
  tab.click("Undo")
  expect stored_design(tab) == Design {} and tab.is_disabled("Undo")
}

test "a second finger on the picture doesn't pull the limb that the first is holding" {
  set_time_limit(2m)
  tab = open_poses()
  (x, y) = handle_at(tab, "Nose")
  tab.finger_down(editor, x, y)
  tab.finger_down(editor, -70.0, -50.0, finger: 2)
  tab.finger_move(editor, -72.0, -50.0, finger: 2)
  expect tab.is_disabled("Reset pose")
}

test "a drag follows its own finger, wherever another lands and whenever that lifts" {
  set_time_limit(2m)
  tab = open_poses()
  (x, y) = handle_at(tab, "Upper hind paw")
  (stray_x, stray_y) = each(handle_at(tab, "Tail"), (-70.0, -50.0))
  tail = tab.attribute("Tail", "cy")
  tab.finger_down(editor, x, y)
  tab.finger_down(editor, stray_x, stray_y, finger: 2)
  if each(true, false) { tab.finger_up(finger: 2) }
  tab.finger_move(editor, x - 14.0, y + 5.0)
  (held_x, held_y) = handle_at(tab, "Upper hind paw")
  expect held_x.is_near(x - 14.0, 1.4) and held_y.is_near(y + 5.0, 1.4)
  expect tab.attribute("Tail", "cy") == tail
}

test "canceling a drag on the earlier of two adjusted poses keeps Redo, and adds no step" {
  set_time_limit(5m)
  tab = open_poses()
  for nap in ["Roach", "Bagel"] { pull_nose(tab, nap) }
  for label in ["Pin all", "Undo", "Adjust Roach"] { tab.click(label) }
  pull(tab, "Nose")
  tab.press("escape")
  tab.pointer_up()
  for (button, pins) in [("Redo", 15), ("Undo", 0)] {
    tab.click(button)
    settle(tab)
    expect tab.count(css(".pin")) == pins and is_adjusted(tab, "Bagel")
  }

  tab.click("Undo")
  expect not is_adjusted(tab, "Bagel") and is_adjusted(tab, "Roach")
}

test "a canceled drag on any pose leaves the design, the tile, Undo and Redo alone, in every tab" {
  set_time_limit(5m)
  var design = lone_dog()
  for nap in [Nap.bagel, :roach] { design.poses.adjust(nap.pose().bent(:tail_curl, 20)) }
  tab = open_saved(design)
  watched = if each(false, true) { open_studio() } else { tab }
  (history, tile) = (make_history(watched), drawn(watched))
  tab.set_reduced_motion(true)
  tab.click("Poses")
  mishap = each(Mishap.all)
  for nap in ["Shrimp", "Roach", "Bagel"] {
    tab.click("Adjust {nap}")
    spoil_drag(tab, mishap)
    expect drawn(tab) == tile and timeline(watched) == history
  }
}
