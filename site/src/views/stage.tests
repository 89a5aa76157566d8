import test_tabs { css }
import ../helpers { attribute, drawn, open_studio, toss_with }

with test_tabs

test "the yardage shows the same tile, repeated at its real size" {
  set_time_limit(2m)
  tab = open_studio()
  tile = drawn(tab)
  tab.click("By the yard")
  tab.type("Length", "4")
  tab.type("Cloth width", "42 in wide")
  expect drawn(tab) == tile
  expect tab.texts(css(".ruler text")) == ["1 yd", "2 yd", "3 yd", "4 yd"]
  expect tab.is_visible("4 yards, 42 inches wide")

  // An 18-inch tile goes 8 times into the length, and 2⅓ times into the width.
  expect attribute(tab, ".cloth", "transform") == "scale({18.0 / 256.0})"
  expect attribute(tab, ".cloth .ground", "width").to_float() == 8.0 * 256.0
  expect attribute(tab, ".cloth .ground", "height").starts_with("597.33")
  expect tab.is_visible("About 280 printed dogs,")
}

fn numbers_in(text: Str) -> List<F64> {
  text
    .replace("(", " ")
    .replace(")", " ")
    .replace(",", " ")
    .words()
    .list()
    .filter_map(word => word.to_float())
}

test "a lane's mark runs right across the tile, clear of the only dog" {
  set_time_limit(2m)
  tab = toss_with([("How many", 1), ("Bones", 0), ("Socks", 0), ("Balls", 0)])
  expect tab.count(css(".lane-mark")) == 0
  tab.click("Mark stripes")
  expect tab.count(css(".lane-mark")) == 4 and tab.count(css(".row-mark")) == 0
  [left, top, _, bottom, right, ..] = numbers_in(attribute(tab, ".lane-mark:first-child", "points"))
    else panic("a mark has four corners")
  dog_y = numbers_in(drawn(tab)[0].1)[1]
  expect (left, right) == (0.0, 256.0) and bottom - top > 130.0
  expect (dog_y - top).floor_mod(256.0) > bottom - top
}

test "the gaps are numbered from the largest, each around its own filler" {
  set_time_limit(2m)
  tab = toss_with([("Bones", 0), ("Socks", 0), ("Balls", 3)])
  tab.click("Number the gaps")
  expect tab.count(css(".gap-mark")) == 3
  var radii = List<F64>()
  for number in 1..=3 {
    place = attribute(tab, ".gap-mark:nth-child({number})", "transform")
    expect drawn(tab)
      .any(((plate, transform)) => plate == "#plate-8" and transform.starts_with(place))
    radii.append(numbers_in(attribute(tab, ".gap-mark:nth-child({number}) circle", "r")))
  }

  expect 25.0 > radii[0] >= radii[1] >= radii[2] > 5.0
}
