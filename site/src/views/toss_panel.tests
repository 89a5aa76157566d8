import test_tabs { BrowserTab, css }
import ../design { Design }
import ../helpers { click, details, drawn, drawn_counts, headlines, open_saved, settle, slide }
import ../packing/helpers as packing { no_fillers }

with test_tabs

// Opens the Toss panel on a saved toss, and sets these sliders.
fn toss_with(settings: [(Str, Int)], saved: Toss = Toss {}) -> BrowserTab {
  tab = open_saved(Design { toss: saved })
  tab.click("Toss")
  slide(tab, settings)
  tab
}

test "dogs that don't fit are reported, and the rest are drawn" {
  set_time_limit(2m)
  tab = toss_with([
    ("How many", 30), ("Dog size", 50), ("Spacing", 7), ("Bones", 0), ("Socks", 0), ("Balls", 0),
  ])
  dogs = drawn_counts(tab).sum()
  expect 5 <= dogs <= 9
  expect headlines(tab)[..2] == ["{dogs} of 30", "0 of 0"]
  expect details(tab)[0]
    == "{30 - dogs} didn't fit. The tile has no Shrimp. Try smaller dogs, less spacing or another toss."
}

test "fillers that don't fit are reported by kind" {
  set_time_limit(2m)
  tab = toss_with([("Bones", 0), ("Socks", 40), ("Balls", 3), ("Filler size", 150)])
  [.., socks, balls] = drawn_counts(tab) else panic("nothing is drawn")
  expect balls == 3 and headlines(tab)[1] == "{socks + 3} of 43"
  expect details(tab)[1] == "No gap is left for {40 - socks} socks."
}

test "sizes are given in inches, and the shapes are drawn at them" {
  set_time_limit(2m)
  tab = toss_with([("How many", 3), ("Dog size", 25), ("Spacing", 10), ("Filler size", 125)])
  expect tab.texts(css(".reading")) == ["3", "4.5 in", "0.45 in", "12", "10", "20", "125%"]
  for (plate, transform) in drawn(tab) {
    expect transform.ends_with(if plate < "#plate-6" { " 0.640000)" } else { " 0.800000)" })
  }
}

test "the stripes that were broken up come back when that's switched off" {
  set_time_limit(2m)
  tab = toss_with([])
  broken = details(tab)[2].strip_prefix("Broke up ") else panic("the first toss has a stripe")
  click(tab, "Break up stripes")
  expect details(tab)[2] == "Found {broken}" and headlines(tab)[2] != "None"
}

test "one dog alone leaves lanes that can't be broken up" {
  set_time_limit(2m)
  tab = toss_with([("How many", 1)], saved: no_fillers)
  expect headlines(tab) == ["1 of 1", "0 of 0", "8"]
  expect details(tab)[2] == "Couldn't break up 8 empty lanes. Try more dogs or fillers."
}

test "one small dog leaves a lane in each of the eight directions" {
  set_time_limit(2m)
  tab = toss_with([("How many", 1), ("Dog size", 20)], saved: no_fillers)
  expect headlines(tab) == ["1 of 1", "0 of 0", "8"]
  expect details(tab)[2] == "Couldn't break up 8 empty lanes. Try more dogs or fillers."
}

test "a ticked pose that gave way to a second dog in another is reported" {
  set_time_limit(2m)
  tab = toss_with([("How many", 6), ("Dog size", 50), ("Spacing", 10)])
  for _ in 0..2 { tab.click("Toss again") }
  settle(tab)
  tab.click("Poses")
  expect tab.texts(css(".tally")) == ["×1", "×1", "×2", "×1", "×0", "×1"]
  expect headlines(tab)[0] == "6 of 6"
  expect details(tab)[0]
    == "The tile has no Big stretch. Try smaller dogs, less spacing or another toss."
}

test "with fewer dogs than poses, the poses that are missing are named" {
  set_time_limit(2m)
  tab = toss_with([("How many", 3)])
  expect details(tab)[0]
    == "The tile has no Chin on paws, Big stretch or Shrimp. Try more dogs or fewer poses."
  expect tab.texts(css(".needs-attention dt")).has("Dogs")
  tab.click("Poses")
  for label in ["Flat out", "Roach", "Chin on paws"] { tab.click(label) }
  tab.click("Toss")
  slide(tab, [("How many", 2)])
  expect details(tab)[0] == "The tile has no Shrimp. Try more dogs or fewer poses."
}

test "with no spacing, less spacing isn't advised" {
  set_time_limit(5m)
  tab = toss_with([("How many", 40), ("Dog size", 40), ("Spacing", 0)])
  expect details(tab)[0].ends_with("didn't fit. Try smaller dogs or another toss.")
}

test "with the smallest dogs, smaller ones aren't advised" {
  set_time_limit(5m)
  tab = toss_with([("How many", 40), ("Dog size", 20), ("Spacing", 10)])
  expect details(tab)[0].ends_with("didn't fit. Try less spacing or another toss.")
}
