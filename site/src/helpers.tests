import json
import test_tabs { BrowserTab, becomes_true, css, open_blank_tab, open_tab }
import ./cloth/colorway { Scheme }
import ./design { Design }
import ./dog/coat { Coloring }
import ./packing/helpers as packing { arranged, dog_at, no_fillers }
import ./packing/order { Toss }

pub fn open_studio() -> BrowserTab {
  tab = open_tab("/")
  settle(tab)
  tab
}

pub fn open_touch_screen(
  width: Int,
  height: Int,
  design: Design = Design {},
  browser: Str = "touch",
) -> BrowserTab {
  tab = open_blank_tab(browser: browser)
  tab.add_touch_screen()
  tab.set_frame_rate(10)
  tab.resize(width, height)
  load(tab, design)
}

pub fn open_saved(design: Design) -> BrowserTab { load(open_blank_tab(), design) }

fn load(tab: BrowserTab, design: Design) -> BrowserTab {
  tab.store(:local, "design", json.encode(design))
  tab.visit("/")
  settle(tab)
  tab
}

// One Black tuxedo dog on Midnight, pinned in the middle of the tile.
pub fn lone_dog(toss: Toss = no_fillers) -> Design {
  loose = Design {
    coat: Coloring.tuxedo.coat,
    colorway: Scheme.midnight.colorway,
    toss: Toss { ..toss, dogs: 1 },
  }

  Design {
    ..loose,
    arrangement: arranged(loose.order(), [dog_at(:flat_out, 128, 128)], [0]).arrangement,
  }
}

// Opens the page, sets these sliders under Toss, and waits for the tile.
pub fn toss_with(settings: [(Str, Int)]) -> BrowserTab {
  tab = open_studio()
  tab.click("Toss")
  for (label, setting) in settings { tab.type(label, "{setting}") }
  settle(tab)
  tab
}

pub fn settle(tab: BrowserTab) {
  expect becomes_true(5s, () => tab.count(css(".packing")) == 0)
}

pub fn stored_design(tab: BrowserTab) -> Design {
  json.try_decode<Design>(tab.stored(:local, "design") else "\{}") else panic("it's saved as JSON")
}

// The design, and all those that Undo and Redo lead to.
pub data Timeline { earlier: List<Design>, now: Design, later: List<Design> }

// Goes to each end of the history, and comes back.
pub fn timeline(tab: BrowserTab) -> Timeline {
  now = stored_design(tab)
  later = designs_along(tab, "Redo", "Undo")
  Timeline { earlier: designs_along(tab, "Undo", "Redo"), now, later }
}

fn designs_along(tab: BrowserTab, button: Str, back: Str) -> List<Design> {
  var designs = List<Design>()
  while tab.is_enabled(button) {
    tab.click(button)
    designs.push(stored_design(tab))
  }

  for _ in designs { tab.click(back) }
  settle(tab)
  designs
}

// Leaves a step for Undo and one for Redo.
pub fn make_history(tab: BrowserTab) -> Timeline {
  for label in ["Toss again", "Toss again", "Undo"] { tab.click(label) }
  made = timeline(tab)
  expect made.earlier.size == 1 and made.later.size == 1
  made
}

pub fn headlines(tab: BrowserTab) -> List<Text> { tab.texts(css(".findings .headline")) }
pub fn details(tab: BrowserTab) -> List<Text> { tab.texts(css(".findings .detail")) }

pub fn attribute(tab: BrowserTab, selector: Str, name: Str) -> Text {
  tab.attribute(css(selector), name) else panic("the attribute is missing")
}

// Each shape that the preview's tile draws, as its plate and its transform.
pub fn drawn(tab: BrowserTab) -> List<(Text, Text)> {
  List.filled_by(tab.count(css("#repeat use")), index => {
    selector = "#repeat use:nth-child({index + 1})"
    (attribute(tab, selector, "href"), attribute(tab, selector, "transform"))
  })
}

// How many shapes of each plate have their middles inside the tile.
pub fn drawn_counts(tab: BrowserTab) -> List<Int> {
  var counts = Map<Text, Int>()
  for (plate, transform) in drawn(tab) {
    (middle, _) = transform["translate(".size..].cut(')')
    if middle.words().list().all(word => 0 <= (word.to_int() else -1) < 256) {
      counts.get_or_insert(plate, 0) += 1
    }
  }

  counts.values()
}
