import test_tabs { css }
import ../helpers { attribute, drawn_counts, open_studio, settle }

with test_tabs

test "only ticked poses are on the cloth, and the last can't be unticked" {
  set_time_limit(2m)
  tab = open_studio()
  tab.click("Poses")
  for label in ["Flat out", "Roach", "Chin on paws", "Big stretch"] { tab.click(label) }
  settle(tab)
  expect tab.texts(css(".tally")) == ["×0", "×0", "×8", "×0", "×0", "×7"]
  expect drawn_counts(tab) == [8, 7, 12, 10, 20]
  expect attribute(tab, "#clip-plate-1-3 path", "d") == attribute(tab, "#clip-nap-5-3 path", "d")
  tab.click("Bagel")
  expect tab.is_disabled("Shrimp") and tab.is_checked("Shrimp")
}

test "a pose that's adjusted by the keys reaches the cloth, and can be reset" {
  set_time_limit(2m)
  tab = open_studio()
  tab.click("Poses")
  tail = attribute(tab, "#clip-plate-0-2 path", "d")
  tab.click("Adjust Flat out")
  tab.press_in("Tail", "up")
  settle(tab)
  expect attribute(tab, "#clip-plate-0-2 path", "d") != tail
  tab.click("Adjust Bagel")
  expect tab.is_disabled("Reset pose")
  tab.click("Adjust Flat out")
  tab.click("Reset pose")
  settle(tab)
  expect attribute(tab, "#clip-plate-0-2 path", "d") == tail
}
