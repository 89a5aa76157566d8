import crc
import test_tabs { css }
import ../helpers { attribute, drawn, open_studio, settle }

with test_tabs

test "the SVG file is the previewed tile, in the chosen size and colors" {
  set_time_limit(2m)
  tab = open_studio()
  tab.click("Print")
  tab.click("Blush")
  tab.type("Socks", "#123456")
  tab.type("Tile size", "12")
  tab.click("Download SVG")
  [file] = tab.downloads() else panic("one file is downloaded")
  text = file.text()
  expect file.name == "sleeping-dogs-12in.svg" and text.contains("width='12in' height='12in'")
  expect text.contains("<rect width='256' height='256' fill='#f3cfc6'/>")
  expect tab.count(css(".ground[fill^='#f3cfc6']")) == 1
  expect text.contains("<path d='{attribute(tab, "#plate-7 .outline", "d")}' fill='#123456'/>")
  expect text.lines().filter(line => line.starts_with("<use")).join("")
    == drawn(tab)
      .map(((plate, transform)) => "<use href='{plate}' transform='{transform}'/>")
      .join("")
}

test "nothing can be downloaded until the tile has caught up with the settings" {
  set_time_limit(2m)
  tab = open_studio()
  tab.click("Print")
  tab.click("Toss again")
  expect tab.is_disabled("Download SVG")
  settle(tab)
  expect tab.is_enabled("Download SVG")
}

test "the PNG file has the pixels and the resolution that the page promises" {
  set_time_limit(2m)
  tab = open_studio()
  tab.click("Print")
  tab.type("Tile size", "8")
  expect tab.has_text(css(".panel"), "The PNG is 1,200 × 1,200 pixels, at 150 dpi.")
  tab.click("Download PNG")
  expect test_tabs.becomes_true(30s, () => tab.downloads().size == 1)
  file = tab.downloads()[0]
  expect file.name == "sleeping-dogs-8in-150dpi.png"
  expect file.body.be32(16) == 1200 and file.body.be32(20) == 1200
  expect file.body[37..].starts_with("pHYs") and file.body.be32(41) == 5906

  // A blank square would compress to a small part of this.
  expect file.body.size > 200_000
}

test "each filler takes its own color" {
  set_time_limit(2m)
  tab = open_studio()
  tab.click("Print")
  for (label, plate, dye) in [
    ("Bones", 6, "#110000"), ("Socks", 7, "#002200"), ("Balls", 8, "#000033"),
  ] {
    tab.type(label, dye)
    expect attribute(tab, "#plate-{plate} .outline", "fill").starts_with(dye)
  }
}

test "the SVG file keeps the dog's edge, its washed stripes and its collar" {
  set_time_limit(2m)
  tab = open_studio()
  tab.click("Print")
  tab.click("Download SVG")
  text = tab.downloads()[0].text()
  body = attribute(tab, "#clip-plate-0-3 path", "d")
  brindle = attribute(tab, "#clip-plate-0-3 + g path:first-child", "d")
  collar = attribute(tab, "#plate-0 [stroke^='#d9483b']", "d")
  expect text.contains("stroke='#2e2428' stroke-width='1.2'/>\n<path d='{body}' fill='#d9a566'/>")
  expect text.contains("<clipPath id='clip-0-3'><path d='{body}'/></clipPath>")
  expect text.contains("url(#clip-0-3)'><path d='{brindle}' fill='#4a3428' fill-opacity='0.55'/>")
  expect text.contains("<path d='{collar}' fill='none' stroke='#d9483b' stroke-width='4.4'/>")
}

// The checksum was taken before there were borders.
test "the usual design gives the SVG file that it always has" {
  set_time_limit(2m)
  tab = open_studio()
  tab.click("Print")
  tab.click("Download SVG")
  expect crc.crc32(0, tab.downloads()[0].body) == 1329757217
}
