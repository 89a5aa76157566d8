import test_tabs { BoundingBox, BrowserTab, css }
import ../design { Design }
import ../geometry/point { Point }
import ../helpers { attribute, drawn, open_studio, open_touch_screen, open_saved, settle, slide }
import ../packing/helpers as packing { no_fillers }
import ../packing/order { Toss }
import ../packing/pack { pack }
import ../tracing { Trail, numbers_in, outlines_of }

with test_tabs

test "the yardage shows the same tile, repeated at its real size" {
  set_time_limit(2m)
  tab = open_studio()
  tile = drawn(tab)
  tab.click("By the yard")
  tab.type("Length", "4")
  tab.type("Cloth width", "42 in wide")
  expect drawn(tab) == tile
  expect tab.texts(css(".ruler text")) == ["1 yd", "2 yd", "3 yd", "4 yd"]
  expect tab.is_visible("4 yards, 42 inches wide")

  // An 18-inch tile goes 8 times into the length, and 2⅓ times into the width.
  expect attribute(tab, ".cloth", "transform") == "scale({18.0 / 256.0})"
  expect attribute(tab, ".cloth .ground", "width").to_float() == 8.0 * 256.0
  expect attribute(tab, ".cloth .ground", "height").starts_with("597.33")
  expect tab.is_visible("About 280 printed dogs,")
}

test "a lane's mark runs right across the tile, clear of the only dog" {
  set_time_limit(2m)
  tab = open_saved(Design { toss: Toss { ..no_fillers, dogs: 1 } })
  expect tab.count(css(".lane-mark")) == 0
  tab.click("Mark stripes")
  expect tab.count(css(".lane-mark")) == 8 and tab.count(css(".row-mark")) == 0
  [left, top, _, bottom, right, ..] = numbers_in(attribute(tab, ".lane-mark:first-child", "points"))
    else panic("a mark has four corners")
  dog_y = numbers_in(drawn(tab)[0].1)[1]
  expect (left, right) == (0.0, 256.0) and bottom - top > 130.0
  expect (dog_y - top).floor_mod(256.0) > bottom - top
}

// The outline of every copy that the overlay's pattern draws of one mark.
fn copies_of_mark(tab: BrowserTab, number: Int) -> List<Trail> {
  numbers = numbers_in(attribute(tab, ".lane-mark:nth-child({number})", "points"))
  outline = Trail([0, 2, 4, 6, 0].map(at => Point(numbers[at], numbers[at + 1])))
  List.filled_by(tab.count(css("#overlay [href='#stripe-marks']")), index => {
    [x, y] = ["x", "y"].flat_map(
      name => numbers_in(attribute(tab, "#overlay :nth-child({index + 1})", name))
    ) else panic("a copy has a place")
    outline.moved(Point(x, y))
  })
}

test "each of a small dog's eight lanes is marked all over the tile, and no mark covers the dog" {
  set_time_limit(2m)
  number = each(1, 2, 3)
  tab = open_saved(Design { toss: no_fillers })
  tab.click("Toss")
  slide(tab, [("How many", 1), ("Dog size", 20)])
  for _ in 1..number { tab.click("Toss again") }
  settle(tab)
  tab.click("Mark stripes")
  expect tab.count(css(".lane-mark")) == 8
  expect attribute(tab, ".lane-edges", "d").bytes.count(letter => letter == 'L') == 16

  order = Design { toss: Toss { ..no_fillers, number, dogs: 1, dog_size: 20 } }.order()
  dog = outlines_of(order, pack(order).placements[0]).flat_map(outline => outline.points)
  slants = [(1, 0), (0, 1), (1, -1), (1, 1), (2, -1), (2, 1), (1, -2), (1, 2)]
  for index, (across, down) in slants {
    copies = copies_of_mark(tab, index + 1)
    normal = Point(F64(-down), F64(across))
    shadow = dog.map(at => at.dot(normal)).sorted()
    (low, high) = (shadow[0], shadow[shadow.size - 1])
    for spot in 0..52 * 52 {
      at = Point(F64(spot % 52 * 5) + 0.13, F64(spot / 52 * 5) + 0.71)
      past_dog = (at.dot(normal) - high).floor_mod(256.0)
      lane = 256.0 - (high - low)
      if [0.0, lane, 256.0].any(edge => past_dog.is_near(edge, 0.1)) { continue }
      expect copies.count(mark => mark.winding(at) != 0) == if past_dog < lane { 1 } else { 0 }
    }
  }
}

test "the gaps are numbered from the largest, each around its own filler" {
  set_time_limit(2m)
  tab = open_saved(Design { toss: Toss { ..no_fillers, balls: 3 } })
  tab.click("Number the gaps")
  expect tab.count(css(".gap-mark")) == 3
  var radii = List<F64>()
  for number in 1..=3 {
    place = attribute(tab, ".gap-mark:nth-child({number})", "transform")
    expect drawn(tab)
      .any(((plate, transform)) => plate == "#plate-8" and transform.starts_with(place))
    radii.append(numbers_in(attribute(tab, ".gap-mark:nth-child({number}) circle", "r")))
  }

  expect 25.0 > radii[0] >= radii[1] >= radii[2] > 5.0
}

// A card, a field or a preview that lies on another, as the two boxes.
fn overlap(tab: BrowserTab) -> (BoundingBox, BoundingBox)? {
  boxes = tab.bounding_boxes(
    css(".preview, .notice, .findings > div, :is(button, input, select):not(.preview *)")
  )
  for index, box in boxes {
    if boxes[..index].first_where(other => other.overlaps(box)) is some(other) {
      return (other, box)
    }
  }

  none
}

test "a phone that's turned sideways, or a short window, shows the cloth and all its controls" {
  set_time_limit(5m)
  (width, height, is_touch) = each(
    (915, 412, true),
    (932, 430, true),
    (956, 440, true),
    (800, 360, true),
    (1024, 600, true),
    (911, 433, false),
  )
  tab = if is_touch { open_touch_screen(width, height) } else { open_studio() }
  tab.resize(width, height)
  for (preview, picture) in [("By the yard", ".yardage"), ("One tile", ".tile-preview")] {
    tab.click(preview)
    expect tab.bounding_box(css(picture)).height >= 200.0 and overlap(tab) is none
  }

  tab.hover(css(".tile-preview"))
  if is_touch {
    tab.finger_down(css(".tile-preview"), 208.0, 82.0)
    tab.finger_up()
  } else {
    tab.point_at(css(".tile-preview"), 208.0, 82.0)
    tab.pointer_down()
    tab.pointer_up()
  }

  tab.click("Across in inches")
  tab.type("Across in inches", "9")
  tab.press("enter")
  settle(tab)
  expect tab.value("Chosen dog") == "0" and tab.is_checked("Pinned")

  // A step fails if its target can't be scrolled to, or is covered.
  for card in 1..=3 { tab.hover(css(".findings > :nth-child({card}) .detail")) }
  for label in ["Print", "Download SVG"] { tab.click(label) }
  expect tab.downloads().size == 1
}

test "in any window from 360 px each way, both previews have room and nothing lies on anything" {
  set_time_limit(10m)
  tab = if each(true, false) { open_touch_screen(1400, 900) } else { open_studio() }

  // Pins that are set aside make the cards long.
  for label in ["Pin all", "Toss"] { tab.click(label) }
  slide(tab, [("Dog size", 40)])
  tab.click("Poses")
  (preview, picture) = each(("One tile", ".tile-preview"), ("By the yard", ".yardage"))
  tab.click(preview)

  // The page has one column up to 896 px, and two from there.
  for width in [360, 600, 896, 897, 1100, 1920] {
    for height in [360, 480, 640, 900] {
      tab.resize(width, height)
      expect tab.bounding_box(css(picture)).height >= 200.0 and overlap(tab) is none
      expect not tab.overflows_horizontally(css("html, .findings > div"))

      // The settings have room to scroll, and a finger can get past the editor, which doesn't.
      expect tab.bounding_box(css(".panel")).height >= 200.0
      expect tab.bounding_box(css(".pose-editor")).height <= 0.8 * F64(height)
    }
  }
}
