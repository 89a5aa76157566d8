import test_tabs { css }
import ../helpers { attribute, drawn, open_studio, settle }

with test_tabs

test "the SVG file is the previewed tile, in the chosen size and colors" {
  set_time_limit(2m)
  tab = open_studio()
  tab.click("Print")
  tab.click("Blush")
  tab.type("Socks", "#123456")
  tab.type("Tile size", "12")
  tab.click("Download SVG")
  [file] = tab.downloads() else panic("one file is downloaded")
  text = file.text()
  expect file.name == "sleeping-dogs-12in.svg" and text.contains("width='12in' height='12in'")
  expect text.contains("<rect width='256' height='256' fill='#f3cfc6'/>")
  expect tab.count(css(".ground[fill^='#f3cfc6']")) == 1
  expect text.contains("<path d='{attribute(tab, "#plate-7 .outline", "d")}' fill='#123456'/>")
  expect text.lines().filter(line => line.starts_with("<use")).join("")
    == drawn(tab)
      .map(((plate, transform)) => "<use href='{plate}' transform='{transform}'/>")
      .join("")
}

test "nothing can be downloaded until the tile has caught up with the settings" {
  set_time_limit(2m)
  tab = open_studio()
  tab.click("Print")
  tab.click("Toss again")
  expect tab.is_disabled("Download SVG")
  settle(tab)
  expect tab.is_enabled("Download SVG")
}
