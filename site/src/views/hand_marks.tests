import test_tabs { BrowserTab }
import ../helpers { Seen, attribute, click, lone_dog, open_saved, seen, settle }
import ../packing/order { Toss }
import ./helpers as arranging { carry }

with test_tabs

fn line_width(tab: BrowserTab, selector: Str) -> F64 {
  attribute(tab, selector, "stroke-width").to_float() else panic("a width is a number")
}

test "a chosen dog's ring shows outside its border, which goes with it and comes back at Undo" {
  set_time_limit(5m)
  tab = open_saved(lone_dog(toss: Toss { border: 3, bones: 1, socks: 1, balls: 1 }))
  (before, border) = (seen(tab)[0], "#plate-0 .dog-border")
  carry(tab, before, 142, 128)
  expect attribute(tab, ".lifted", "transform").starts_with("translate(142 128)")
  expect attribute(tab, ".lifted use", "href") == "#plate-0" and line_width(tab, border) == 7.2
  expect line_width(tab, ".left-behind") == 7.2

  // With no border, the ring is this much wider than the inked edge.
  expect (line_width(tab, ".ring") - 7.2).is_near(2.97, 0.01)
  expect line_width(tab, ".ring-shadow") > line_width(tab, ".ring")
  tab.pointer_up()
  settle(tab)
  expect seen(tab) == [Seen { ..before, x: 142 }] and line_width(tab, border) == 7.2
  click(tab, "Undo")
  expect seen(tab) == [before] and line_width(tab, border) == 7.2 and tab.is_disabled("Undo")
}
