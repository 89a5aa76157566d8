import test_tabs
import ./helpers { details, drawn, drawn_counts, headlines, open_studio, settle }

with test_tabs

test "the first tile draws just what its report says" {
  set_time_limit(2m)
  tab = open_studio()
  expect headlines(tab) == ["15 of 15", "42 of 42", "None"]
  expect details(tab)[1] == "12 bones, 10 socks and 20 balls."
  expect drawn_counts(tab) == [3, 3, 3, 2, 2, 2, 12, 10, 20]
}

test "tossing again gives another tile, and going back gives the first" {
  set_time_limit(2m)
  tab = open_studio()
  first = drawn(tab)
  expect tab.is_disabled("Previous toss")
  tab.click("Toss again")
  expect tab.is_visible("Settling the dogs…")
  settle(tab)
  expect tab.is_visible("Toss 2") and drawn(tab) != first
  tab.click("Previous toss")
  settle(tab)
  expect drawn(tab) == first
}
