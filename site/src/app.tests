import test_tabs { BrowserTab, becomes_true, css, open_blank_tab, role }
import ./helpers {
  choose, click, design_of, details, drawn, drawn_counts, headlines, load, open_laptop, open_saved,
  open_studio, settle, slide, stored_design,
}
import ./packing/helpers as packing { no_fillers }
import ./packing/order { Toss }

with test_tabs

test "the first tile draws just what its report says" {
  set_time_limit(2m)
  tab = open_studio()
  expect headlines(tab) == ["15 of 15", "42 of 42", "None"]
  expect details(tab)[1] == "12 bones, 10 socks and 20 balls."
  expect drawn_counts(tab) == [3, 3, 3, 2, 2, 2, 12, 10, 20]
}

test "the README's first tile comes out as it says" {
  set_time_limit(2m)
  tab = open_studio()
  for label in ["Blue", "Poses", "Big stretch", "Toss"] { tab.click(label) }
  slide(tab, [("How many", 12)])
  for label in ["Print", "Blush"] { tab.click(label) }
  slide(tab, [("Tile size", 12)])
  expect headlines(tab) == ["12 of 12", "42 of 42", "None"]
  expect details(tab) == [
    "Every dog fits, and nothing overlaps.",
    "12 bones, 10 socks and 20 balls.",
    "Broke up 3 rows of one pose.",
  ]

  tab.click("Download PNG")
  expect becomes_true(30s, () => tab.downloads().size == 1)
  tab.click("Download SVG")
  expect tab.downloads().map(file => file.name)
    == ["sleeping-dogs-12in-150dpi.png", "sleeping-dogs-12in.svg"]
  expect tab.downloads()[0].body.be32(16) == 1800
}

test "tossing again gives another tile, and going back gives the first" {
  set_time_limit(2m)
  tab = open_studio()
  first = drawn(tab)
  expect tab.is_disabled("Previous toss")
  tab.click("Toss again")
  expect tab.is_visible("Settling the dogs…")
  settle(tab)
  expect tab.is_visible("Toss 2") and drawn(tab) != first
  tab.click("Previous toss")
  settle(tab)
  expect drawn(tab) == first
}

test "the toss after the last is the first" {
  set_time_limit(2m)
  usual = drawn(open_studio())
  tab = open_laptop(design: design_of(Toss { number: 9999 }))
  click(tab, "Toss again")
  expect tab.is_visible("Toss 1") and drawn(tab) == usual and tab.is_disabled("Previous toss")
  tab.click("Undo")
  expect tab.is_visible("Toss 9999")
}

test "a reload brings back the same design and the same tile" {
  set_time_limit(2m)
  tab = open_studio()
  for target in ["Whippet", "Poses", "Bagel", "Toss again", "Toss again"] { tab.click(target) }
  tab.press_in("Nose", "up")
  settle(tab)
  before = drawn(tab)
  tab.reload()
  settle(tab)
  expect tab.is_visible("Toss 3") and tab.value("Legs") == "66" and drawn(tab) == before
}

// The page saved this before there were borders. It's the usual design, with three dogs pinned.
const saved_before_borders: Str = embed "saved_before_borders.json"

test "a design that was saved before borders opens with the same tile and pins, and no border" {
  set_time_limit(2m)
  tab = load(open_blank_tab(browser: "another"), saved_before_borders)
  expect drawn(tab) == drawn(open_studio()) and tab.count(css(".pin")) == 3
  expect details(tab)[0] == "Every dog fits, and nothing overlaps. 3 are pinned."
  tab.click("Print")
  expect tab.value("Border") == "0" and tab.count(css(".dog-border")) == 0
}

test "two tabs keep each other's changes" {
  set_time_limit(2m)
  (one, other) = (open_studio(), open_studio())
  one.type("Legs", "10")
  other.type("Snout", "20")
  one.type("Tail", "30")
  for tab in [one, other] {
    expect ["Legs", "Snout", "Tail"].map(label => tab.value(label)) == ["10", "20", "30"]
  }
}

test "a saved design that breaks a limit gives way to the usual one" {
  set_time_limit(2m)
  tab = load(open_blank_tab(), each(`{"toss": {"dog_size": 900}}`, `{"poses": {"chosen": []}}`))
  expect headlines(tab)[0] == "15 of 15" and tab.is_disabled("Start over")
}

test "starting over can be undone" {
  set_time_limit(2m)
  tab = open_studio()
  tab.type("Legs", "10")
  tab.click("Start over")
  expect tab.value("Legs") == "80"
  tab.click("Undo")
  expect tab.value("Legs") == "10"
}

test "a build that was dialed in comes back after a breed is tried" {
  set_time_limit(2m)
  tab = open_studio()
  tab.type("Legs", "10")
  tab.click("Whippet")
  tab.click("Undo")
  expect tab.value("Legs") == "10" and tab.value("Snout") == "80"
}

test "going back past Start over loses nothing that was done since, in either tab" {
  set_time_limit(2m)
  (one, other) = (open_studio(), open_studio())
  one.type("Legs", "10")
  one.click("Start over")
  each(one, other).type("Snout", "20")
  for (button, legs, snout) in [
    ("Undo", "80", "80"), ("Undo", "10", "80"), ("Redo", "80", "80"), ("Redo", "80", "20"),
  ] {
    one.click(button)
    for tab in [one, other] {
      expect tab.value("Legs") == legs and tab.value("Snout") == snout
    }
  }
}

// The labels of the buttons and checkboxes that show.
fn buttons(tab: BrowserTab) -> List<Text> {
  screen = tab.screen()
  screen.split('[').list()[1..].map(rest => Text(rest.cut(']').0.cut(',').0))
}

// Adds the saved design, if it has changed.
fn note(tab: BrowserTab, edit versions: List<Design>) {
  if versions.last() != stored_design(tab) { versions.push(stored_design(tab)) }
}

// It finds the controls for itself, so it also tries any that are added later.
test "whatever a control does to the design, Undo takes back and Redo brings again" {
  set_time_limit(2m)
  tab = open_saved(design_of(Toss { ..no_fillers, dogs: 1 }))
  panel = each("Dog", "Poses", "Toss", "Print")
  tab.click(panel)
  var versions: List<Design> = [stored_design(tab)]
  for _ in 0..30 {
    tab.press("tab")
    tab.press("up")
    note(tab, edit versions)
  }

  passed_over = ["Undo", "Redo", "Start over", "Dog", "Poses", "Toss", "Print", "Download PNG"]
  for label in buttons(tab).filter(label => not passed_over.has(label)) + ["Start over"] {
    // The controls from here on are only in One tile, and need a dog to be chosen.
    if label == "Pinned" {
      tab.click("One tile")
      settle(tab)
      choose(tab, 1)
    }

    if tab.is_enabled(label) { tab.click(label) }
    note(tab, edit versions)
  }

  expect versions.size >= 10 and versions.any(version => version.arrangement is not none)
  for version in reverse versions[..versions.size - 1] {
    tab.click("Undo")
    expect stored_design(tab) == version
  }

  expect tab.is_disabled("Undo")
  for version in versions[1..] {
    tab.click("Redo")
    expect stored_design(tab) == version
  }

  expect tab.is_disabled("Redo")
}

test "the keyboard can find out a swatch's name, and nothing is told only to a mouse" {
  set_time_limit(2m)
  tab = open_studio()
  for (panel, swatch, next) in [("Dog", "Blue", "Black tuxedo"), ("Print", "Sage", "Blush")] {
    tab.click(panel)
    tab.press_in(swatch, "tab")
    expect becomes_true(1s, () => tab.texts(role(:tooltip)) == [next])
  }

  // A browser shows a title only under the pointer.
  for panel in ["Dog", "Poses", "Toss", "Print"] {
    tab.click(panel)
    expect tab.count(css(".sidebar [title]")) == 0
  }
}

test "every panel fits a phone" {
  set_time_limit(2m)
  tab = open_studio()
  tab.resize(360, 740)
  for label in ["Dog", "Poses", "Toss", "Print", "By the yard"] {
    tab.click(label)
    expect not tab.overflows_horizontally(css("html"))
  }
}

test "clicking about at random breaks nothing" {
  set_time_limit(5m)
  open_studio().run_random_steps(40)
}
