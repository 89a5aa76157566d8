import test_tabs { css }
import ../helpers { attribute, drawn, open_studio }

with test_tabs

test "the yardage shows the same tile, repeated at its real size" {
  set_time_limit(2m)
  tab = open_studio()
  tile = drawn(tab)
  tab.click("By the yard")
  tab.type("Length", "4")
  tab.type("Cloth width", "42 in wide")
  expect drawn(tab) == tile
  expect tab.texts(css(".ruler text")) == ["1 yd", "2 yd", "3 yd", "4 yd"]
  expect tab.is_visible("4 yards, 42 inches wide")

  // An 18-inch tile goes 8 times into the length, and 2⅓ times into the width.
  expect attribute(tab, ".cloth", "transform") == "scale({18.0 / 256.0})"
  expect attribute(tab, ".cloth .ground", "width").to_float() == 8.0 * 256.0
  expect attribute(tab, ".cloth .ground", "height").starts_with("597.33")
  expect tab.is_visible("About 280 printed dogs,")
}
