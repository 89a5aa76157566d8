// What the tests of the page share: ways to open it, to work it, and to read it back.
import json
import test_tabs { BrowserTab, becomes_true, css, open_blank_tab, open_tab }
import ./cloth/colorway { Scheme }
import ./design { Design }
import ./dog/coat { Coloring }
import ./dog/pose { Nap }
import ./packing/helpers as packing { arranged, dog_at, no_fillers }
import ./packing/order { Toss }
import ./tracing { numbers_in }

// The usual design, with this toss and only these poses ticked.
pub fn design_of(toss: Toss, naps: [Nap] = Nap.all) -> Design {
  var design = Design { toss }
  for nap in Nap.all.filter(nap => not naps.has(nap)) { design.poses.toggle(nap) }
  design
}

// One Black tuxedo dog on Midnight, pinned in the middle of the tile.
pub fn lone_dog(toss: Toss = no_fillers) -> Design {
  loose = Design {
    coat: Coloring.tuxedo.coat,
    colorway: Scheme.midnight.colorway,
    toss: Toss { ..toss, dogs: 1 },
  }

  Design {
    ..loose,
    arrangement: arranged(loose.order(), [dog_at(:flat_out, 128, 128)], [0]).arrangement,
  }
}

// Opens whatever the browser has saved, which at first is the usual design.
pub fn open_studio() -> BrowserTab {
  tab = open_tab("/")
  settle(tab)
  tab
}

pub fn open_saved(design: Design) -> BrowserTab { load(open_blank_tab(), json.encode(design)) }

// A design in a larger window than a test usually has.
pub fn open_laptop(design: Design = Design {}) -> BrowserTab {
  tab = open_saved(design)
  tab.resize(1400, 900)
  tab
}

pub fn open_touch_screen(
  width: Int,
  height: Int,
  design: Design = Design {},
  browser: Str = "touch",
) -> BrowserTab {
  tab = open_blank_tab(browser: browser)
  tab.add_touch_screen()
  tab.set_frame_rate(10)
  tab.resize(width, height)
  load(tab, json.encode(design))
}

// Opens the page in a blank tab, with this text as its saved design.
pub fn load(tab: BrowserTab, saved: Str) -> BrowserTab {
  tab.store(:local, "design", saved)
  tab.visit("/")
  settle(tab)
  tab
}

// Waits for the tile to be packed.
pub fn settle(tab: BrowserTab) {
  expect becomes_true(5s, () => tab.count(css(".packing")) == 0)
}

pub fn click(tab: BrowserTab, label: Str) {
  tab.click(label)
  settle(tab)
}

// Sets some sliders, and waits for just the last tile.
pub fn slide(tab: BrowserTab, settings: [(Str, Int)]) {
  for (label, setting) in settings { tab.type(label, "{setting}") }
  settle(tab)
}

// Picks a dog by its number, or no dog by 0.
pub fn choose(tab: BrowserTab, number: Int) {
  tab.type("Chosen dog", tab.texts(css("[aria-label='Chosen dog'] option"))[number])
}

pub fn stored_design(tab: BrowserTab) -> Design {
  json.try_decode<Design>(tab.stored(:local, "design") else "\{}") else panic("it's saved as JSON")
}

// The design, and all those that Undo and Redo lead to.
pub data Timeline { earlier: List<Design>, now: Design, later: List<Design> }

// Goes to each end of the history, and comes back.
pub fn timeline(tab: BrowserTab) -> Timeline {
  now = stored_design(tab)
  later = designs_along(tab, "Redo", "Undo")
  Timeline { earlier: designs_along(tab, "Undo", "Redo"), now, later }
}

fn designs_along(tab: BrowserTab, button: Str, back: Str) -> List<Design> {
  var designs = List<Design>()
  while tab.is_enabled(button) {
    tab.click(button)
    designs.push(stored_design(tab))
  }

  for _ in designs { tab.click(back) }
  settle(tab)
  designs
}

// Leaves a step for Undo and one for Redo.
pub fn make_history(tab: BrowserTab) -> Timeline {
  for label in ["Toss again", "Toss again", "Undo"] { tab.click(label) }
  made = timeline(tab)
  expect made.earlier.size == 1 and made.later.size == 1
  made
}

pub fn headlines(tab: BrowserTab) -> List<Text> { tab.texts(css(".findings .headline")) }
pub fn details(tab: BrowserTab) -> List<Text> { tab.texts(css(".findings .detail")) }

pub fn attribute(tab: BrowserTab, selector: Str, name: Str) -> Text {
  tab.attribute(css(selector), name) else panic("the attribute is missing")
}

// Each shape that the preview's tile draws, as its plate and its transform.
pub fn drawn(tab: BrowserTab) -> List<(Text, Text)> {
  List.filled_by(tab.count(css("#repeat use")), index => {
    selector = "#repeat use:nth-child({index + 1})"
    (attribute(tab, selector, "href"), attribute(tab, selector, "transform"))
  })
}

// Where a shape is drawn, going by the one copy of it whose middle is inside the tile.
pub data Seen { plate: Text, x: Int, y: Int, degrees: Int, is_mirrored: Bool }

fn seen_among(copies: [(Text, Text)]) -> List<Seen> {
  copies
    .map(((plate, transform)) => {
      [x, y, degrees, x_scale, _] = numbers_in(transform) else panic("a transform has five numbers")
      Seen { plate, x: whole(x), y: whole(y), degrees: whole(degrees), is_mirrored: x_scale < 0.0 }
    })
    .filter(shape => 0 <= shape.x < 256 and 0 <= shape.y < 256)
}

fn whole(number: F64) -> Int {
  expect number == number.round()
  number.to_int_clamped()
}

pub fn drawn_dogs(tab: BrowserTab) -> List<(Text, Text)> {
  // The last three plates are the fillers'.
  poses = tab.count(css("[id^='plate-']")) - 3
  drawn(tab).filter(((plate, _)) => plate < "#plate-{poses}")
}

// Where each dog is.
pub fn seen(tab: BrowserTab) -> List<Seen> { seen_among(drawn_dogs(tab)) }

// How many shapes of each plate the tile holds.
pub fn drawn_counts(tab: BrowserTab) -> List<Int> {
  var counts = Map<Text, Int>()
  for shape in seen_among(drawn(tab)) { counts.get_or_insert(shape.plate, 0) += 1 }
  counts.values()
}
