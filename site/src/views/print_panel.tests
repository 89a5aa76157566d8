import crc
import test_tabs { BrowserTab, css }
import ../helpers {
  attribute, drawn, drawn_counts, lone_dog, open_saved, open_studio, settle, slide,
}
import ../packing/order { Toss }

with test_tabs

test "the SVG file is the previewed tile, in the chosen size and colors" {
  set_time_limit(2m)
  tab = open_studio()
  tab.click("Print")
  tab.click("Blush")
  tab.type("Socks", "#123456")
  tab.type("Tile size", "12")
  tab.click("Download SVG")
  [file] = tab.downloads() else panic("one file is downloaded")
  text = file.text()
  expect file.name == "sleeping-dogs-12in.svg" and text.contains("width='12in' height='12in'")
  expect text.contains("<rect width='256' height='256' fill='#f3cfc6'/>")
  expect tab.count(css(".ground[fill^='#f3cfc6']")) == 1
  expect text.contains("<path d='{attribute(tab, "#plate-7 .outline", "d")}' fill='#123456'/>")
  expect text.lines().filter(line => line.starts_with("<use")).join("")
    == drawn(tab)
      .map(((plate, transform)) => "<use href='{plate}' transform='{transform}'/>")
      .join("")
}

test "nothing can be downloaded until the tile has caught up with the settings" {
  set_time_limit(2m)
  tab = open_studio()
  tab.click("Print")
  tab.click("Toss again")
  expect tab.is_disabled("Download SVG")
  settle(tab)
  expect tab.is_enabled("Download SVG")
}

test "the PNG file has the pixels and the resolution that the page promises" {
  set_time_limit(2m)
  tab = open_studio()
  tab.click("Print")
  tab.type("Tile size", "8")
  expect tab.has_text(css(".panel"), "The PNG is 1,200 × 1,200 pixels, at 150 dpi.")
  tab.click("Download PNG")
  expect test_tabs.becomes_true(30s, () => tab.downloads().size == 1)
  file = tab.downloads()[0]
  expect file.name == "sleeping-dogs-8in-150dpi.png"
  expect file.body.be32(16) == 1200 and file.body.be32(20) == 1200
  expect file.body[37..].starts_with("pHYs") and file.body.be32(41) == 5906

  // A blank square would compress to a small part of this.
  expect file.body.size > 200_000
}

test "each filler takes its own color" {
  set_time_limit(2m)
  tab = open_studio()
  tab.click("Print")
  for (label, plate, dye) in [
    ("Bones", 6, "#110000"), ("Socks", 7, "#002200"), ("Balls", 8, "#000033"),
  ] {
    tab.type(label, dye)
    expect attribute(tab, "#plate-{plate} .outline", "fill").starts_with(dye)
  }
}

test "the SVG file keeps the dog's edge, its washed stripes and its collar" {
  set_time_limit(2m)
  tab = open_studio()
  tab.click("Print")
  tab.click("Download SVG")
  text = tab.downloads()[0].text()
  body = attribute(tab, "#clip-plate-0-3 path", "d")
  brindle = attribute(tab, "#clip-plate-0-3 + g path:first-child", "d")
  collar = attribute(tab, "#plate-0 [stroke^='#d9483b']", "d")
  expect text.contains("stroke='#2e2428' stroke-width='1.2'/>\n<path d='{body}' fill='#d9a566'/>")
  expect text.contains("<clipPath id='clip-0-3'><path d='{body}'/></clipPath>")
  expect text.contains("url(#clip-0-3)'><path d='{brindle}' fill='#4a3428' fill-opacity='0.55'/>")
  expect text.contains("<path d='{collar}' fill='none' stroke='#d9483b' stroke-width='4.4'/>")
}

// The checksum was taken before there were borders.
test "the usual design gives the SVG file that it always has, whatever the border's color" {
  set_time_limit(2m)
  tab = open_studio()
  tab.click("Print")
  expect tab.value("Border") == "0" and border_reading(tab) == "0.00 in"
  expect tab.value("Border color") == tab.value("Bones")
  before = drawn(tab)
  tab.click("Download SVG")
  tab.type("Border color", "#ff0000")
  tab.click("Download SVG")
  expect tab.downloads().map(file => crc.crc32(0, file.body)) == [1329757217, 1329757217]
  expect drawn(tab) == before and tab.count(css(".dog-border")) == 0
}

fn border_reading(tab: BrowserTab) -> Text { tab.texts(css(".panel .reading"))[0] }

// The color and width of the line that's behind a pose's picture.
fn border_line(tab: BrowserTab, pose: Int = 0) -> (Text, Text) {
  line = "#plate-{pose} > g > .dog-border:first-child"
  (attribute(tab, line, "stroke")[..7], attribute(tab, line, "stroke-width"))
}

test "Border reads in inches, and follows Dog size and Tile size" {
  set_time_limit(2m)
  tab = open_saved(lone_dog())
  tab.click("Print")
  for (percent, reading) in [(1, "0.05 in"), (3, "0.16 in"), (2, "0.11 in")] {
    slide(tab, [("Border", percent)])
    expect border_reading(tab) == reading
  }

  tab.click("Toss")
  tab.type("Dog size", "50")
  tab.click("Print")
  expect border_reading(tab) == "0.18 in"
  tab.type("Tile size", "12")
  expect border_reading(tab) == "0.12 in"
}

// The line is centered on the outline, so it's twice as wide as the border and the inked edge.
test "both previews and the SVG file have the same border, along all of each pose's outlines" {
  set_time_limit(2m)
  tab = open_saved(lone_dog())
  (percent, width) = each((1, "3.2"), (2, "5.2"), (3, "7.2"))
  tab.click("Print")
  slide(tab, [("Border", percent)])
  tab.click("Download SVG")
  text = tab.downloads()[0].text()
  expect text.contains("stroke-linejoin='round'")
  for preview in ["One tile", "By the yard"] {
    tab.click(preview)
    for pose in 0..6 {
      outlines =
        List.filled_by(8, part => attribute(tab, "#clip-plate-{pose}-{part} path", "d")).join("")
      expect border_line(tab, pose: pose) == ("#fbf5e9", width)
      expect attribute(tab, "#plate-{pose} [stroke-linejoin='round'] > .dog-border", "d")
        == outlines
      expect text.contains(
        "<g id='plate-{pose}'><path d='{outlines}' fill='none' stroke='#fbf5e9' stroke-width='{width}'/>"
      )
    }
  }
}

test "only the dogs on the cloth have a border" {
  set_time_limit(2m)
  tab = open_saved(lone_dog(toss: Toss { bones: 1, socks: 1, balls: 1 }))
  tab.click("Print")
  slide(tab, [("Border", 3)])
  tab.type("Border color", "#ff0000")
  expect drawn_counts(tab) == [1, 1, 1, 1]
  tab.click("Download SVG")
  expect tab.downloads()[0].text().split_text("#ff0000").list().size == 6 + 1
  for label in ["Dog", "Poses", "By the yard"] {
    tab.click(label)
    expect tab.count(css("[stroke^='#ff0000']")) == 6
    for pose in 0..6 { expect border_line(tab, pose: pose) == ("#ff0000", "7.2") }
  }
}

test "a border outlasts a scheme and a reload, is the same in every tab, and goes at Start over" {
  set_time_limit(2m)
  (one, other) = (open_saved(lone_dog()), open_studio())
  one.click("Print")
  slide(one, [("Border", 3)])
  before = drawn(one)
  one.type("Border color", "#ff0000")
  one.click("Plum")
  expect one.count(css(".packing")) == 0 and one.attribute("Plum", "aria-pressed") == "true"
  one.reload()
  for tab in [one, other] {
    settle(tab)
    expect attribute(tab, ".ground", "fill").starts_with("#6b3a55") and drawn(tab) == before
    expect border_line(tab) == ("#ff0000", "7.2")
  }

  one.click("Print")
  one.click("Start over")
  settle(one)
  expect one.value("Border") == "0" and one.value("Border color") == "#fbf5e9"
  expect one.count(css(".dog-border")) == 0
}

test "Undo and Redo take the border's width and color a step at a time" {
  set_time_limit(2m)
  tab = open_saved(lone_dog())
  tab.click("Print")
  slide(tab, [("Border", 3)])
  tab.type("Border color", "#ff0000")
  for (button, percent, dye) in [
    ("Undo", "3", "#fbf5e9"), ("Undo", "0", "#fbf5e9"), ("Redo", "3", "#fbf5e9"),
    ("Redo", "3", "#ff0000"),
  ] {
    tab.click(button)
    expect tab.value("Border") == percent and tab.value("Border color") == dye
  }
}

test "until the tile has caught up with a wider border, it keeps the one that it was packed for" {
  set_time_limit(2m)
  tab = open_saved(lone_dog())
  tab.click("Print")
  slide(tab, [("Border", 1)])
  tab.type("Border", "3")
  expect border_line(tab) == ("#fbf5e9", "3.2") and tab.is_disabled("Download PNG")
  settle(tab)
  expect border_line(tab) == ("#fbf5e9", "7.2")
}
