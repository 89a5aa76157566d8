import test_tabs { BrowserTab, css }
import ../design { Design }
import ../geometry/point { Point }
import ../helpers { attribute, drawn, open_saved, settle, slide }
import ../packing/helpers as packing { no_fillers }
import ../packing/order { Toss }
import ../packing/pack { pack }
import ../tracing { Trail, numbers_in, outlines_of }

with test_tabs

// The outline of every copy that the overlay's pattern draws of one mark.
fn copies_of_mark(tab: BrowserTab, number: Int) -> List<Trail> {
  numbers = numbers_in(attribute(tab, ".lane-mark:nth-child({number})", "points"))
  outline = Trail([0, 2, 4, 6, 0].map(at => Point(numbers[at], numbers[at + 1])))
  List.filled_by(tab.count(css("#overlay [href='#stripe-marks']")), index => {
    [x, y] = ["x", "y"].flat_map(
      name => numbers_in(attribute(tab, "#overlay :nth-child({index + 1})", name))
    ) else panic("a copy has a place")
    outline.moved(Point(x, y))
  })
}

test "a lane's mark runs right across the tile, clear of the only dog" {
  set_time_limit(2m)
  tab = open_saved(Design { toss: Toss { ..no_fillers, dogs: 1 } })
  expect tab.count(css(".lane-mark")) == 0
  tab.click("Mark stripes")
  expect tab.count(css(".lane-mark")) == 8 and tab.count(css(".row-mark")) == 0
  [left, top, _, bottom, right, ..] = numbers_in(attribute(tab, ".lane-mark:first-child", "points"))
    else panic("a mark has four corners")
  dog_y = numbers_in(drawn(tab)[0].1)[1]
  expect (left, right) == (0.0, 256.0) and bottom - top > 130.0
  expect (dog_y - top).floor_mod(256.0) > bottom - top
}

test "each of a small dog's eight lanes is marked all over the tile, and no mark covers the dog" {
  set_time_limit(2m)
  number = each(1, 2, 3)
  tab = open_saved(Design { toss: no_fillers })
  tab.click("Toss")
  slide(tab, [("How many", 1), ("Dog size", 20)])
  for _ in 1..number { tab.click("Toss again") }
  settle(tab)
  tab.click("Mark stripes")
  expect tab.count(css(".lane-mark")) == 8
  expect attribute(tab, ".lane-edges", "d").bytes.count(letter => letter == 'L') == 16

  order = Design { toss: Toss { ..no_fillers, number, dogs: 1, dog_size: 20 } }.order()
  dog = outlines_of(order, pack(order).placements[0]).flat_map(outline => outline.points)
  slants = [(1, 0), (0, 1), (1, -1), (1, 1), (2, -1), (2, 1), (1, -2), (1, 2)]
  for index, (across, down) in slants {
    copies = copies_of_mark(tab, index + 1)
    normal = Point(F64(-down), F64(across))
    shadow = dog.map(at => at.dot(normal)).sorted()
    (low, high) = (shadow[0], shadow[shadow.size - 1])
    for spot in 0..52 * 52 {
      at = Point(F64(spot % 52 * 5) + 0.13, F64(spot / 52 * 5) + 0.71)
      past_dog = (at.dot(normal) - high).floor_mod(256.0)
      lane = 256.0 - (high - low)
      if [0.0, lane, 256.0].any(edge => past_dog.is_near(edge, 0.1)) { continue }
      expect copies.count(mark => mark.winding(at) != 0) == if past_dog < lane { 1 } else { 0 }
    }
  }
}

test "the gaps are numbered from the largest, each around its own filler" {
  set_time_limit(2m)
  tab = open_saved(Design { toss: Toss { ..no_fillers, balls: 3 } })
  tab.click("Number the gaps")
  expect tab.count(css(".gap-mark")) == 3
  var radii = List<F64>()
  for number in 1..=3 {
    place = attribute(tab, ".gap-mark:nth-child({number})", "transform")
    expect drawn(tab)
      .any(((plate, transform)) => plate == "#plate-8" and transform.starts_with(place))
    radii.append(numbers_in(attribute(tab, ".gap-mark:nth-child({number}) circle", "r")))
  }

  expect 25.0 > radii[0] >= radii[1] >= radii[2] > 5.0
}
