// The controls that move, turn, flip and pose the chosen dog.
import test_tabs { BrowserTab, css }
import ../design { Design }
import ../helpers {
  Seen, choose, click, design_of, open_saved, open_touch_screen, seen, settle, slide,
}
import ../packing/helpers as packing { no_fillers }
import ../packing/order { Toss }
import ./helpers as arranging { enter, one_small_dog, pose_as }

with test_tabs

// Presses a key, such as Tab, until the focus gets to a control.
fn go_to(tab: BrowserTab, label: Str, key: Str = "tab") {
  for _ in 0..60 {
    if tab.is_focused(label) { return }
    tab.press(key)
  }

  panic("the keyboard can't reach a control")
}

test "a dog's fields move, turn, flip and pose it, and each change pins it" {
  set_time_limit(2m)
  tab = open_saved(design_of(Toss { ..no_fillers, dogs: 1 }))
  before = seen(tab)[0]
  expect tab.is_disabled("Flip") and tab.is_disabled("Pinned")
  choose(tab, 1)
  expect not tab.is_checked("Pinned") and tab.is_disabled("Undo")
  after = match each(0..6) {
    0 => {
      enter(tab, "Across in inches", "19")
      Seen { ..before, x: 14 }
    }
    1 => {
      enter(tab, "Turn in degrees", "-1")
      Seen { ..before, degrees: 359 }
    }
    2 => {
      slide(tab, [("Turn freely", 123)])
      Seen { ..before, degrees: 123 }
    }
    3 => {
      click(tab, "Turn back one degree")
      Seen { ..before, degrees: before.degrees - 1 }
    }
    4 => {
      click(tab, "Flip")
      Seen { ..before, is_mirrored: not before.is_mirrored }
    }
    else => {
      pose_as(tab, "Shrimp")
      Seen { ..before, plate: "#plate-5" }
    }
  }

  expect seen(tab) == [after] and tab.is_checked("Pinned") and tab.count(css(".pin")) == 1
  click(tab, "Undo")
  expect seen(tab) == [before] and tab.count(css(".pin")) == 0 and tab.is_disabled("Undo")
}

test "the keyboard alone can choose, move, turn, flip, pose and unpin a dog" {
  set_time_limit(5m)
  tab = open_saved(one_small_dog)
  before = seen(tab)[0]
  go_to(tab, "Chosen dog")
  tab.press("down")
  go_to(tab, "Move the chosen dog with the arrow keys", key: "shift+tab")
  for key in ["right", "right", "shift+up"] { tab.press(key) }
  for (label, key) in [("Its pose", "down"), ("Flip", "enter"), ("Turn in degrees", "up")] {
    go_to(tab, label)
    tab.press(key)
    settle(tab)
    expect tab.is_focused(label)
  }

  go_to(tab, "Pinned", key: "shift+tab")
  expect tab.count(css(".pin")) == 1
  tab.press("space")
  settle(tab)
  expect tab.count(css(".pin")) == 0
    and seen(tab) == [
      Seen {
        plate: "#plate-1",
        x: (before.x + 2) % 256,
        y: (before.y + 246) % 256,
        degrees: before.degrees + 1,
        is_mirrored: not before.is_mirrored,
      },
    ]
}

test "the unit after Across is set well apart from Down, on a phone too" {
  set_time_limit(2m)
  design = Design { toss: Toss { ..no_fillers, dogs: 1 } }
  tab = if each(false, true) {
    open_touch_screen(390, 800, design: design)
  } else {
    open_saved(design)
  }

  [across, down] = tab.bounding_boxes(css(".place label")) else panic("there are two fields")
  expect down.y == across.y and down.x - (across.x + across.width) >= 20.0
}
