// A number that's still being typed when a finger goes on to something else.
import test_tabs { BrowserTab, css }
import ../design { Design }
import ../helpers { click, details, drawn, open_touch_screen, settle, slide, stored_design }
import ../packing/helpers as packing { arranged, dog_at, no_fillers }
import ../packing/order { Toss }
import ./helpers as arranging { cloth, enter, fields, tap_cloth }

with test_tabs

// Two loose dogs, at 4.5 in across and down, and at 13.5.
fn two_dogs() -> Design {
  design = Design { toss: Toss { ..no_fillers, dogs: 2, dog_size: 20 } }
  dogs = [dog_at(:bagel, 64, 64), dog_at(:shrimp, 192, 192, degrees: 90)]
  Design { ..design, arrangement: arranged(design.order(), dogs, []).arrangement }
}

// The things that a finger can go on to from a field.
type Next =
  | other_dog
  | same_dog
  | other_dog_dragged
  | bare_cloth
  | button
  | preview
  | ring
  | turn_slider
  | lost_turn
  | other_slider

fn go_on(tab: BrowserTab, next: Next) {
  match next {
    :other_dog => tap_cloth(tab, 13.5, 13.5)
    :same_dog => tap_cloth(tab, 4.5, 4.5)
    :other_dog_dragged => {
      tab.finger_down(css(cloth), 192.0, 192.0)
      tab.finger_move(css(cloth), 192.0, 128.0)
      tab.finger_up()
    }
    :bare_cloth => tap_cloth(tab, 13.5, 4.5)
    :button => tab.tap("Flip")
    :preview => for label in ["By the yard", "One tile"] { tab.tap(label) }
    :ring => {
      tab.finger_down("Nose", 4.0, 4.0)
      tab.finger_move(css(".pose-editor"), 0.0, -50.0)
      tab.finger_up()
    }
    :turn_slider => tab.tap("Turn freely")
    :lost_turn => {
      tab.finger_down("Turn freely", 60.0, 10.0)
      tab.finger_move("Turn freely", 100.0, 10.0)
      tab.cancel_touch()
    }
    :other_slider => {
      tab.finger_down("Legs", 90.0, 10.0)
      tab.finger_move("Legs", 30.0, 10.0)
      tab.finger_up()
    }
  }

  settle(tab)
}

test "a number that's typed for one dog goes to it when a finger taps another" {
  set_time_limit(5m)
  (width, height) = each((390, 844), (1400, 900))
  tab = open_touch_screen(width, height)
  tap_cloth(tab, 14.6, 5.8)
  enter(tab, "Across in inches", "9")
  entered = drawn(tab)
  click(tab, "Undo")

  tap_cloth(tab, 14.6, 5.8)
  tab.type("Across in inches", "9")
  tap_cloth(tab, 14.6, 9.7)
  expect fields(tab)[..3] == ["shrimp", "14.6", "9.7"] and not tab.is_checked("Pinned")
  expect drawn(tab) == entered and tab.count(css(".pin")) == 1
  tap_cloth(tab, 9.0, 5.8)
  expect fields(tab) == ["flat_out", "9", "5.8", "181"] and tab.is_checked("Pinned")
  click(tab, "Undo")

  tap_cloth(tab, 14.6, 5.8)
  tab.type("Turn in degrees", "190")
  tap_cloth(tab, 3.9, 16.4)
  expect fields(tab) == ["flat_out", "3.9", "16.4", "139"] and not tab.is_checked("Pinned")
  tap_cloth(tab, 14.6, 5.8)
  expect fields(tab) == ["flat_out", "14.6", "5.8", "190"] and tab.is_checked("Pinned")
}

test "a typed number that's refused as a finger taps another dog moves nothing, and loses no pin" {
  set_time_limit(5m)
  tab = open_touch_screen(390, 844)
  for label in ["Pin all", "Toss"] { click(tab, label) }
  slide(tab, [("How many", 10)])
  before = drawn(tab)
  tap_cloth(tab, 14.6, 5.8)
  tab.type("Across in inches", "9")
  tap_cloth(tab, 10.5, 7.2)
  expect drawn(tab) == before and fields(tab)[..3] == ["bagel", "10.5", "7.2"]
  expect details(tab)[0]
    .ends_with("10 are pinned. 5 pins are set aside because older pins fill How many.")
}

test "whatever a finger goes on to, a typed number does just what it does after Enter" {
  set_time_limit(5m)
  (label, number) =
    each(("Across in inches", "7"), ("Down in inches", "7"), ("Turn in degrees", "40"))
  next = each(Next.all)
  [entered, left] = ["entered", "left"].map(browser => {
    tab = open_touch_screen(1400, 900, design: two_dogs(), browser: browser)
    tab.set_reduced_motion(true)
    if next == :ring { tab.tap("Poses") }
    tap_cloth(tab, 4.5, 4.5)
    if browser == "entered" { enter(tab, label, number) } else { tab.type(label, number) }
    go_on(tab, next)

    // The number is a step of its own, too.
    outcome = (stored_design(tab), fields(tab))
    click(tab, "Undo")
    (outcome, stored_design(tab), tab.is_enabled("Undo"))
  }) else panic("there are two tabs")

  expect left == entered
}
