import test_tabs { css }
import ../helpers { attribute, drawn, open_studio, settle }

with test_tabs

test "markings recolor the cloth at once, and move nothing" {
  set_time_limit(2m)
  tab = open_studio()
  before = drawn(tab)
  tab.click("Blue")
  expect tab.count(css("#plate-0 .outline[fill^='#8b93a3']")) == 8
  expect not tab.is_visible("Marks")
  tab.type("Pattern", "Patches")
  tab.type("Marks", "#112233")
  tab.type("Collar", "#445566")
  expect tab.count(css("#plate-0 [fill^='#112233']")) == 8
  expect tab.count(css("#plate-0 [stroke^='#445566']")) == 1
  expect tab.attribute("Blue", "aria-pressed") == "false"
  expect tab.count(css(".packing")) == 0 and drawn(tab) == before
}

test "a new build reaches the cloth only with a tile that was packed for it" {
  set_time_limit(2m)
  tab = open_studio()
  leg = attribute(tab, "#clip-plate-0-0 path", "d")
  tab.type("Legs", "100")
  longer_leg = attribute(tab, "#clip-sitter-0-0 path", "d")
  expect longer_leg != leg and attribute(tab, "#clip-plate-0-0 path", "d") == leg
  settle(tab)
  expect attribute(tab, "#clip-plate-0-0 path", "d") == longer_leg
}

test "a breed sets every slider" {
  set_time_limit(2m)
  tab = open_studio()
  tab.click("Dachshund")
  levels = ["Legs", "Chest", "Weight", "Neck", "Snout", "Tail"].map(label => tab.value(label))
  expect levels == ["0", "25", "75", "20", "65", "30"]
  expect tab.attribute("Floppy ears", "aria-pressed") == "true"
}

test "each white marking is switched on its own part of the dog" {
  set_time_limit(2m)
  tab = open_studio()
  for (label, part, change) in [
    ("White tail tip", 2, -1), ("White chest", 3, -1), ("White paws", 5, -1), ("White blaze", 6, 1),
  ] {
    marks = css("#clip-plate-0-{part} + g path")
    before = tab.count(marks)
    tab.click(label)
    expect tab.count(marks) == before + change
  }
}
